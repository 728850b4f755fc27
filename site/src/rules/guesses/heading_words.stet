// Ways that a heading can turn up where it can't be read as one.
import ../headings { Heading }
import ../shorthand { are_estimates }

// The words that begin a heading, on each sheet.
pub const log_words: List<Text> = Heading.all.map(it => Text(it.name))
pub const chart_words: List<Text> = ["chart", "star", "edition"]

// Text that's pasted at the end of a line runs on from it, as in "21:40 <Bobserver DEF". This wants
// a space or a colon after the word, so it's sure enough to end a log or a chart by itself.
pub fn runs_into_heading(content: Str, words: [Text]) -> Bool {
  rest = content.bytes[min(1, content.size)..].lower_ascii()
  words.any(word => rest.contains("{word} ") or rest.contains("{word}:"))
}

// This is looser, and only keeps a line that's doubtful already from passing for a weather line or
// a link. The word is in "star=Mira" and in "hazestar", but not in "starry".
pub fn mentions_any(content: Str, words: [Text]) -> Bool {
  lower = content.lower_ascii()
  words.any(word => {
    lower.split_text(word).list()[1..].any(after => after.bytes.first() is not some('a'..='z'))
  })
}

// The two above are for lines that are listed anyway. This refuses one that could be read:
// "21:00 =Astar:0214-03" would pass for an estimate of a variable that's called "=Astar".
pub fn name_hides_heading(name: Str) -> Bool {
  Heading.all.any(
    it => name.lower_ascii().strip_suffix(it.name) is some(before)
      and (before.is_empty() or are_estimates(name[..before.size]))
  )
}

// The log's heading that's about one slip of the fingers from the word. It's only used for advice.
pub fn heading_mistyped_as(word: Str) -> Heading? {
  Heading.all.first_where(
    it => word.first_bytes(1) == it.name.first_bytes(1)
      and (word.size - it.name.size).abs() <= 1
      and word.bytes.count(letter => not it.name.has(letter)) <= 1
  )
}

// Four tests for text that's like a time, where `read_time` takes only a sound one. Each is as wide
// as a wrong guess allows in the place where it's used. times.tests has them side by side.
import ../nights { read_time }

// Use this to find a note's time among a line's words. It takes wrong times such as 21:70 and
// 9:40pm, so that they cost only their own line. It doesn't take a date with a colon in it, or the
// notes below would keep the night before.
pub fn is_shaped_as_time(word: Str) -> Bool {
  (hours, some(rest)) = word.cut(':') else return false
  minutes = rest.first_bytes(2)
  hours.size <= 2
    and hours.parse_digits(10) is not none
    and minutes.size == 2
    and minutes.parse_digits(10) is not none
    and rest[2..].bytes.all(it => it is 'a'..='z' | 'A'..='Z')
}

// Where the time is, or the end if there's none.
pub fn find_time(words: [Str]) -> Int { words.find_where(is_shaped_as_time) else words.size }

// Use this on a name, which a note may have been pasted onto with no space. It looks anywhere for a
// digit, a colon and exactly two more digits, so "Mira22:00 =A" has one, and the real name
// "CSS081231:071126" hasn't.
pub fn has_time_inside(text: Str) -> Bool {
  for at, byte in text.bytes {
    if byte == ':' and [at - 1, at + 1, at + 2].all(it => has_digit_at(text, it)) {
      if not has_digit_at(text, at + 3) { return true }
    }
  }

  false
}

fn has_digit_at(text: Str, at: Int) -> Bool { text.bytes.get(at) is some('0'..='9') }

// Use this to tell that a note was meant, where a wrong yes only lists more lines. So it's loose,
// and takes any short number with a colon or a point and more digits, such as 21:4 or 21.7.
pub fn is_roughly_a_time(word: Str) -> Bool {
  (hours, some(minutes)) = word.replace(".", ":").cut(':') else return false
  hours.size <= 2 and hours.parse_digits(10) is not none and minutes.parse_digits(10) is not none
}

// Use this to spare a log, where a wrong yes could put notes under the wrong star. So it's strict,
// and takes only what would be a sound time if it had a colon, such as 21.00, 21h00 or 2100.
pub fn is_time_but_for_colon(text: Str) -> Bool {
  if text.size < 3 { return false }
  before = text.first_bytes(text.size - 2)
  ["", ".", ",", ";", "-", "h", " "].any(mark => {
    read_time("{before.trim_suffix(mark)}:{text[before.size..]}") is not none
  })
}

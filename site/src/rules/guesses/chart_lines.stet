// What a line of the charts was meant to be, when it can't be read.
import ../lines { spaced }
import ../shorthand { is_label }
import ./heading_words { chart_words, mentions_any, runs_into_heading }

// Whether the line is plainly meant as a comparison star, and so costs only itself. Any other may
// be a mistyped heading, and ends the chart. A star has a number with a point after its label, as
// in "B 6.456", an arrow between numbers, as in "AB 6 -> 7", or one letter and only short numbers,
// as in "B 6,4". It can't be a name, or run into a heading.
pub fn is_meant_as_star(content: Str, is_in_edition: Bool) -> Bool {
  if may_be_name(content) or runs_into_heading(content, chart_words) { return false }

  words = spaced(content).replace("->", " ").words().list().map(word => Text(word))
  label = words.first() else return false
  if label.lower_ascii() == "edition" { return false }

  // Only a chart that has begun an edition is likely to have edition lines and links. On another,
  // "dotted 6.456" is likelier a star, and "B same as A" may be words about some other variable.
  if is_in_edition {
    if resembles_edition(label) { return false }
    if is_meant_as_link(content) { return true }
  }

  if words.get(1) is some(word) and word.has('.') and word.to_float() is not none { return true }
  is_revision = words.size == 3 and spaced(content).contains("->")
  if is_revision and words[1..].all(it => it.to_float() is not none) { return true }
  label.char_count() == 1 and words[1..].all(it => it.size <= 3 and it.to_int() is not none)
}

fn is_meant_as_link(content: Str) -> Bool {
  content.lower_ascii().contains("same as") and not mentions_any(content, chart_words)
}

// A label and a whole number may be a star that has lost its point, or a name such as M 31.
pub fn may_be_name(content: Str) -> Bool {
  [label, number] = spaced(content).words().list() else return false
  (is_label(label) or label.char_count() == 1) and number.to_int() is not none
}

// An edition's name may have a point, so "editon 2011.5" isn't plainly a star.
pub fn resembles_edition(word: Str) -> Bool {
  word.size is 6..=8 and word.lower_ascii().bytes.count(letter => not "edition".has(letter)) <= 1
}

// Notes and charts are both kept as the text that was pasted, and are read a line at a time.
import unicode

// Text from a word processor or a spreadsheet has other spaces and dashes than a keyboard's.
fn plain(char: Char) -> Char {
  match char {
    '\t' | '\u{a0}' | '\u{3000}' | '\u{feff}' => ' '
    '−' | '–' => '-'
    else => char
  }
}

// Splits a line at its #, and returns what's before that with single spaces, and the remark.
pub fn split_remark(line: Str) -> (Text, Text) {
  (content, remark) = line.cut('#')
  var tidied = ""
  for char in content.chars { tidied.push_char(plain(char)) }
  (tidied.words().list().join(" "), Text(unicode.trim(remark else "")))
}

// Whether what split_remark takes for a remark may be the end of a name, as in "Nova Sgr 2015 #2".
pub fn is_cut_at_number(line: Str) -> Bool { line.cut('#').1?.bytes.first() is some('0'..='9') }

// Splits "Star: R Leo" into "star" and "R Leo".
pub fn split_heading(content: Str) -> (Text, Text) {
  (first, rest) = content.cut(' ')
  ((first.strip_suffix(":") else first).lower_ascii(), Text(rest else ""))
}

// A chart may part a label from its magnitude with = or a comma, and may have a real arrow.
pub fn spaced(content: Str) -> Text {
  content.replace("=", " ").replace(",", " ").replace("→", "->")
}

// The text has single spaces, as split_remark leaves it.
pub fn is_one_word(text: Str) -> Bool { not text.is_empty() and not text.has(' ') }

pub fn line_at(text: Str, number: Int) -> Text {
  Text(text.split('\n').list().get(number - 1) else "")
}

pub fn with_line(text: Str, number: Int, replacement: Str) -> Text {
  var lines = text.split('\n').list()
  lines[number - 1] = replacement
  lines.join("\n")
}

// A text field turns each CRLF, or lone CR, into LF.
pub fn field_text(text: Str) -> Text { text.replace("\r\n", "\n").replace("\r", "\n") }

// What a text field holds up to the end of this line.
pub fn field_text_through(text: Str, number: Int) -> Text {
  before = text.split('\n').list()[..number].join("\n")
  field_text(before.trim_end_chars(ascii_set("\r")))
}

// How much of the text an edit took out, whatever it put in its place.
pub fn bytes_removed(before: Str, after: Str) -> Int {
  shortest = min(before.size, after.size)
  var start = 0, end = 0
  while start < shortest and before[start] == after[start] { start += 1 }
  while start + end < shortest and before[before.size - 1 - end] == after[after.size - 1 - end] {
    end += 1
  }

  before.size - start - end
}

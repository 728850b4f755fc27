// What a line of the notes was meant to be, when it can't be read.
import ../nights { read_date, read_month }
import ../shorthand { are_estimates, star_and_estimates }
import ./heading_words { log_words, mentions_any }
import ./times { is_roughly_a_time, is_shaped_as_time, is_time_but_for_colon }

// Whether the words were meant as a note, even one that can't be used. A clock or dates line is
// refused below one, so when in doubt this says yes.
pub fn is_meant_as_note(words: [Str]) -> Bool {
  if words.any(is_shaped_as_time) { return true }
  figures = leading_figures(words)
  rest = words[figures.size..]
  figures.any(is_roughly_a_time)
    or are_estimates(star_and_estimates(rest).1)
    or is_note_without_colon(rest)
}

// Whether the line belongs to one night, as "2021-04-01 cloudy" does, and so can't be a mistyped
// heading. The log goes on below one, so when in doubt this says no.
pub fn is_about_one_night(content: Str, words: [Str]) -> Bool {
  if begins_with_mistyped_figures(words) { return true }
  if is_designation(words[0]) or mentions_any(content, log_words) { return false }
  begins_with_date(content) or is_note_without_colon(words)
}

// Whether a note may have run into the next night's date. Every date that can be read has four
// digits in a row, which few notes do.
pub fn may_have_year(word: Str) -> Bool {
  var digits = 0
  for byte in word.bytes {
    digits = if byte.is_digit() { digits + 1 } else { 0 }
    if digits == 4 { return true }
  }

  false
}

// The figures were plainly meant as a date or a time if they're all there is, as in "10.3.2024", or
// have a time among them or an estimate after.
fn begins_with_mistyped_figures(words: [Str]) -> Bool {
  figures = leading_figures(words)
  if not figures.any(word => word[0].is_digit()) or figures.any(is_designation) { return false }
  figures.size == words.size
    or figures.any(is_shaped_as_time)
    or are_estimates(words[figures.size..].join(" "))
}

// A date has at most three numbers, if 09/10 counts as one, and it ends where one of them does.
fn begins_with_date(text: Str) -> Bool {
  var numbers = 0
  for at, byte in text.bytes {
    if not byte.is_digit() or text.bytes.get(at + 1) is some('0'..='9' | '/') { continue }
    if read_date(text[..at + 1]) is not none { return true }
    numbers += 1
    if numbers == 3 { break }
  }

  false
}

// Whether the words would be a sound note if their time had a colon. It may be two words, as 21 00.
fn is_note_without_colon(words: [Str]) -> Bool {
  [1, 2].any(
    size => size < words.size
      and is_time_but_for_colon(words[..size].join(" "))
      and are_estimates(star_and_estimates(words[size..]).1)
  )
}

// Some variables are known by their place in the sky, such as 0214-03, 021403 or 2155-304.
fn is_designation(word: Str) -> Bool {
  (before, after) = (word.strip_suffix(":") else word).cut('-')
  digits = "{before}{after else ""}"
  (after is none or before.size == 4)
    and digits.size is 6..=7
    and digits.bytes.all(it => it.is_digit())
}

fn leading_figures(words: [Str]) -> [Str] {
  words[..words.find_where(word => not is_made_of_figures(word)) else words.size]
}

// Whether the word has only what dates and times are made of, as 10.3.2024, 21.40 and Mar do.
fn is_made_of_figures(word: Str) -> Bool {
  word.split('-').list().all(part => {
    part.bytes.all(it => it is '0'..='9' | '/' | '.' | ',' | ':') or read_month(part) is not none
  })
}

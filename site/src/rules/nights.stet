// From the date and the time in a log to the date and the time on the observer's clock.
import time { Date, TimeOfDay }
import zone { LocalTime }

// A log that's kept by evening has one date for the whole night, from noon to noon.
pub type Keeping = evening | calendar

const noon = 12 * 60
const midnight = 24 * 60

// Minutes since 00:00. Some observers count on past midnight, and write 25:30 for 01:30.
pub type WrittenTime = Int where 0 <= it < 36 * 60

// The Gregorian calendar began in 1582, and a night in the year 9999 might have no morning.
pub type LogDate = Date where 1583 <= it.year <= 9998

pub fn is_next_day(written: WrittenTime, keeping: Keeping) -> Bool {
  written >= midnight or (keeping == :evening and written < noon)
}

// How long it is from the midnight that begins `date` until `wall`.
pub spec fn minutes_into(date: Date, wall: LocalTime) -> Int {
  (wall.date.day_number() - date.day_number()) * 1440 + wall.time.hour * 60 + wall.time.minute
}

pub fn wall_time(date: LogDate, written: WrittenTime, keeping: Keeping) -> LocalTime {
  spec minutes = minutes_into(date, result)
  claim if keeping == :calendar { minutes == written }
  claim if keeping == :evening {
    minutes == if written < 720 { written + 1440 } else { written }
  }

  // Whatever time is written, a note never leaves the night that it was logged under.
  claim if keeping == :evening { 12 * 60 <= minutes < 36 * 60 }

  days_later = if is_next_day(written, keeping) { 1 } else { 0 }
  LocalTime {
    date: Date.from_day_number(date.day_number() + days_later),
    time: TimeOfDay.of(written / 60 % 24, written % 60, 0) else panic("that's a time of day"),
  }
}

pub fn time_text(written: WrittenTime) -> Text {
  "{(written / 60).zero_pad(2)}:{(written % 60).zero_pad(2)}"
}

// Whether the word is meant as a time, though perhaps a wrong one such as 21:70 or 9:40pm. A date
// with a colon in it isn't.
pub fn is_meant_as_time(word: Str) -> Bool {
  (hours, some(rest)) = word.cut(':') else return false
  minutes = rest.first_bytes(2)
  hours.size <= 2
    and hours.parse_digits(10) is not none
    and minutes.size == 2
    and minutes.parse_digits(10) is not none
    and rest[2..].bytes.all(it => it is 'a'..='z' | 'A'..='Z')
}

// Whether the text has a digit, a colon and exactly two more digits anywhere in it, as
// "Mira22:00 =A" has, and "CSS081231:071126" hasn't.
pub fn mentions_time(text: Str) -> Bool {
  for at, byte in text.bytes {
    if byte == ':' and [at - 1, at + 1, at + 2].all(it => has_digit_at(text, it)) {
      if not has_digit_at(text, at + 3) { return true }
    }
  }

  false
}

fn has_digit_at(text: Str, at: Int) -> Bool { text.bytes.get(at) is some('0'..='9') }

// Whether the word is a time but for a slip, as 21:4 and 21.40 are.
pub fn resembles_time(word: Str) -> Bool {
  (hours, some(minutes)) = word.replace(".", ":").cut(':') else return false
  hours.size <= 2 and hours.parse_digits(10) is not none and minutes.parse_digits(10) is not none
}

pub fn read_time(word: Str) -> WrittenTime? {
  (hours, some(minutes)) = word.cut(':') else return none
  if hours.size > 2 or minutes.size != 2 { return none }
  minute = try minutes.parse_digits(10)
  if minute >= 60 { return none }
  WrittenTime.of((try hours.parse_digits(10)) * 60 + minute)
}

// Whether the text would be a time if it had a colon, as 21.00, 21h00 and 2100 would.
pub fn lacks_only_its_colon(text: Str) -> Bool {
  if text.size < 3 { return false }
  before = text.first_bytes(text.size - 2)
  ["", ".", ",", ";", "-", "h", " "].any(mark => {
    read_time("{before.trim_suffix(mark)}:{text[before.size..]}") is not none
  })
}

// A date such as 2024-03-09/10 names a whole night, however the rest of the log is kept.
pub data WrittenDate { date: LogDate, is_double: Bool = false }

fn read_month(word: Str) -> Int? {
  name = word.lower_ascii()
  if name.size < 3 { return none }
  (try time.month_names.find_where(month => month.lower_ascii().starts_with(name))) + 1
}

// Whether the word has only what dates and times are made of, as 10.3.2024, 21.40 and Mar do.
pub fn is_made_of_figures(word: Str) -> Bool {
  word.split('-').list().all(part => {
    part.bytes.all(it => it is '0'..='9' | '/' | '.' | ',' | ':') or read_month(part) is not none
  })
}

// Every date that can be read has four digits in a row, which few notes do.
pub fn may_have_year(word: Str) -> Bool {
  var digits = 0
  for byte in word.bytes {
    digits = if byte.is_digit() { digits + 1 } else { 0 }
    if digits == 4 { return true }
  }

  false
}

fn date_of(year: Str, month: Int, days: Str) -> WrittenDate? {
  (day, morning) = days.cut('/')
  date = try LogDate.of(try Date.of(try year.parse_digits(10), month, try day.parse_digits(10)))
  if morning is some(next) and (try next.parse_digits(10)) != (try date.plus_days(1)).day {
    return none
  }

  WrittenDate { date, is_double: morning is not none }
}

// Reads 2024-03-09, 2024 Mar 9 or 9 March 2024. It refuses 09-03-2024, which could be two dates.
pub fn read_date(text: Str) -> WrittenDate? {
  [first, month, last] = text.replace("-", " ").words().list() else return none
  if first.size == 4 and not first.has('/') {
    date_of(first, month.parse_digits(10) else (try read_month(month)), last)
  } else {
    date_of(last, try read_month(month), first)
  }
}

// A date has at most three numbers, if 09/10 counts as one, and it ends where one of them does.
pub fn begins_with_date(text: Str) -> Bool {
  var numbers = 0
  for at, byte in text.bytes {
    if not byte.is_digit() or text.bytes.get(at + 1) is some('0'..='9' | '/') { continue }
    if read_date(text[..at + 1]) is not none { return true }
    numbers += 1
    if numbers == 3 { break }
  }

  false
}

// From the date and the time in a log to the date and the time on the observer's clock.
import time { Date, TimeOfDay }
import zone { LocalTime }

// A log that's kept by evening has one date for the whole night, from noon to noon.
pub type Keeping = evening | calendar

const noon = 12 * 60
const midnight = 24 * 60

// Minutes since 00:00. Some observers count on past midnight, and write 25:30 for 01:30.
pub type WrittenTime = Int where 0 <= it < 36 * 60

// The Gregorian calendar began in 1582, and a night in the year 9999 might have no morning.
pub type LogDate = Date where 1583 <= it.year <= 9998

pub fn is_next_day(written: WrittenTime, keeping: Keeping) -> Bool {
  written >= midnight or (keeping == :evening and written < noon)
}

// How long it is from the midnight that begins `date` until `wall`.
pub spec fn minutes_into(date: Date, wall: LocalTime) -> Int {
  (wall.date.day_number() - date.day_number()) * 1440 + wall.time.hour * 60 + wall.time.minute
}

pub fn wall_time(date: LogDate, written: WrittenTime, keeping: Keeping) -> LocalTime {
  spec minutes = minutes_into(date, result)
  claim if keeping == :calendar { minutes == written }
  claim if keeping == :evening {
    minutes == if written < 720 { written + 1440 } else { written }
  }

  // Whatever time is written, a note never leaves the night that it was logged under.
  claim if keeping == :evening { 12 * 60 <= minutes < 36 * 60 }

  days_later = if is_next_day(written, keeping) { 1 } else { 0 }
  LocalTime {
    date: Date.from_day_number(date.day_number() + days_later),
    time: TimeOfDay.of(written / 60 % 24, written % 60, 0) else panic("that's a time of day"),
  }
}

pub fn time_text(written: WrittenTime) -> Text {
  "{(written / 60).zero_pad(2)}:{(written % 60).zero_pad(2)}"
}

pub fn read_time(word: Str) -> WrittenTime? {
  (hours, some(minutes)) = word.cut(':') else return none
  if hours.size > 2 or minutes.size != 2 { return none }
  minute = try minutes.parse_digits(10)
  if minute >= 60 { return none }
  WrittenTime.of((try hours.parse_digits(10)) * 60 + minute)
}

// A date such as 2024-03-09/10 names a whole night, however the rest of the log is kept.
pub data WrittenDate { date: LogDate, is_double: Bool = false }

pub fn read_month(word: Str) -> Int? {
  name = word.lower_ascii()
  if name.size < 3 { return none }
  (try time.month_names.find_where(month => month.lower_ascii().starts_with(name))) + 1
}

fn date_of(year: Str, month: Int, days: Str) -> WrittenDate? {
  (day, morning) = days.cut('/')
  date = try LogDate.of(try Date.of(try year.parse_digits(10), month, try day.parse_digits(10)))
  if morning is some(next) and (try next.parse_digits(10)) != (try date.plus_days(1)).day {
    return none
  }

  WrittenDate { date, is_double: morning is not none }
}

// Reads 2024-03-09, 2024 Mar 9 or 9 March 2024. It refuses 09-03-2024, which could be two dates.
pub fn read_date(text: Str) -> WrittenDate? {
  [first, month, last] = text.replace("-", " ").words().list() else return none
  if first.size == 4 and not first.has('/') {
    date_of(first, month.parse_digits(10) else (try read_month(month)), last)
  } else {
    date_of(last, try read_month(month), first)
  }
}

fn wall(date: Str, written: Str, keeping: Keeping) -> Text {
  day = read_date(date) else panic("that's a date")
  found = wall_time(day.date, read_time(written) else panic("that's a time"), keeping)
  "{found.date} {time_text(found.time.hour * 60 + found.time.minute)}"
}

expect wall("2024-03-09", "23:59", :evening) == "2024-03-09 23:59"
expect wall("2024-03-09", "00:00", :evening) == "2024-03-10 00:00"
expect wall("2024-03-09", "11:59", :evening) == "2024-03-10 11:59"
expect wall("2024-03-09", "12:00", :evening) == "2024-03-09 12:00"
expect wall("2024-03-09", "0:30", :calendar) == "2024-03-09 00:30"
expect wall("2024-02-28", "01:00", :evening) == "2024-02-29 01:00"
expect wall("2023-12-31", "01:00", :evening) == "2024-01-01 01:00"

// An hour past 24 already says that it's the next day, so it isn't moved twice.
expect wall("2024-03-09", "25:30", each(:evening, :calendar)) == "2024-03-10 01:30"

expect read_time(each("2140", "21:4", "21:60", "36:00", "-1:00", ":30", "21:40:10")) is none

test "a date can be written in several ways" {
  written = each("2024-03-09", "2024-3-9", "2024 Mar 9", "9 march 2024", "9-Mar-2024")
  expect read_date(written).map(it => ("{it.date}", it.is_double)) == some(("2024-03-09", false))
}

test "a double date names its evening" {
  written = each("2024-02-29/01", "2024 Feb 29/1", "29/1 Feb 2024")
  expect read_date(written).map(it => ("{it.date}", it.is_double)) == some(("2024-02-29", true))
}

expect read_date(each("2023-02-29", "09-03-2024", "24-03-09", "2024-03-09/11", "2024 Ma 9")) is none

fn universal(wall: Str, clock: Str, pass: Pass? = none) -> Text {
  local = LocalTime.read(wall) else panic("that's a time")
  moment = moment_of(local, read_clock(clock) else panic("that's a clock"), pass) catch e {
    return e.message
  }

  zone.format("%F %H:%M", moment)
}

expect universal("2024-03-09T21:40", each("UT", "utc", "GMT", "UT+0")) == "2024-03-09 21:40"
expect universal("2024-03-10T01:00", "UT+5:30") == "2024-03-09 19:30"
expect universal("2024-03-09T21:40", "UTC - 3:30") == "2024-03-10 01:10"
expect universal("2024-01-09T23:00", "Europe/London") == "2024-01-09 23:00"
expect universal("2024-07-09T23:00", "Europe/London") == "2024-07-09 22:00"

// Britain kept summer time all through the winter of 1970.
expect universal("1970-01-09T23:00", "Europe/London") == "1970-01-09 22:00"

expect universal("2024-10-27T01:30", "Europe/London", :first) == "2024-10-27 00:30"
expect universal("2024-10-27T01:30", "Europe/London", :second) == "2024-10-27 01:30"
expect universal("2024-10-27T01:30", "Europe/London").starts_with("The clocks went back")
expect universal("2024-03-31T01:30", "Europe/London").starts_with("The clocks went forward")

expect read_clock(each("", "EST", "Europe/Atlantis", "UT+15", "UT+1:60", "UT1", "UT+")) is none

expect read_clock("UT+5:3") is none

test "an offset's minutes are two digits, as a time's are" {
  (sign, hour, minute) = (each("+", "-"), each(0, 5, 14), each(0..60))
  offset = read_offset("{sign}{hour}:{minute.zero_pad(2)}")
  expect offset == (if sign == "-" { -1 } else { 1 }) * (hour * 60 + minute)
  expect read_offset("{sign}{hour}:{each("{minute / 10}", minute.zero_pad(3))}") is none
}

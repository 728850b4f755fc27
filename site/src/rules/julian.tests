import time

fn julian(text: Str) -> Text {
  "{julian_date(time.parse(text) else panic("that's a moment"))}"
}

// These are from the table in chapter 7 of Meeus, Astronomical Algorithms.
expect julian("2000-01-01T12:00:00Z") == "2451545.0000"
expect julian("1987-01-27T00:00:00Z") == "2446822.5000"
expect julian("1957-10-04T19:26:24Z") == "2436116.3100"
expect julian("1900-01-01T00:00:00Z") == "2415020.5000"
expect julian("1600-12-31T00:00:00Z") == "2305812.5000"

// The day turns at noon.
expect julian("2024-03-09T11:59:00Z") == "2460378.9993"
expect julian("2024-03-09T21:40:00Z") == "2460379.4028"

import time
import ./charts { read_charts }
import ./fixtures { opening_with }
import ./notes { read_logbook }
import ./rows { rows_of }

// Takes one night's estimates in each text, a day apart, and returns the doubts by night.
fn doubted(nights: [Str], days_apart: Int = 1, at_time: Str = "21:00") -> List<(Int, Doubt)> {
  var text = opening_with(star: "Mira")
  for at, night in nights {
    date = time.Date.from_day_number(20_000 + at * days_apart)
    for estimate in night.split(',') { text.add("{date} {at_time} {estimate}\n") }
  }

  catalog = read_charts("chart Mira\nA 6.0\nB 7.0\nC 8.0\nD 9.0").as_revised()
  notes = read_logbook(text).notes
  table = rows_of(notes, catalog, 15m).sorted_by(row => row.moment)
  var found = List<(Int, Doubt)>()
  for at, doubts in doubts_about(table, catalog, 0.5, backsteps_in(notes)) {
    for doubt in doubts { found.push((at, doubt)) }
  }

  found
}

expect doubted([]) == [] and doubted(["=A", "=D", "=A"]) == []
expect doubted(["=B", "=B", "=B", "B+6", "=B", "=B", "=B"]) == [(3, :too_faint(0.6))]
expect doubted(["=B", "=B", "=B", "B-6", "=B", "=B", "=B"]) == [(3, :too_bright(0.6))]
expect doubted(["=B", "=B", "=B", "B+5", "=B", "=B", "=B"]) == []

// A steep fade is the star's own doing.
expect doubted(["=A", "=A", "=A", "=B", "=D", "=D", "=D"]) == []

// The newest point has neighbors on one side only, and those more than 20 days off don't count.
expect doubted(["=B", "=B", "=B", "B+9"]) == []
expect doubted(["=B", "=B", "=B", "=B", "=D"]) == [(4, :too_faint(2.0))]
expect doubted(["=B", "=B", "=B", "=D", "=B", "=B", "=B"], days_apart: 21) == []

// A shallow limit says little, but it isn't wrong, and it's nobody's neighbor.
expect doubted(["=C", "<A", "<A", "=C", "<A", "<A", "=C", "=C"]) == []
expect doubted(["=A", "=A", "<C", "=A", "=A"]) == [(2, :should_have_been_seen(2.0))]

expect doubted(["=A,A+5"]) == []
expect doubted(["=A,A+6"]) == [(0, :scattered(0.6))]
expect doubted(["B1V1A,B2V2A"]) == [(0, :out_of_order("B", "A"))]

expect doubted([each("=A,=A", "<A,<A")]).map(it => it.1) == [:repeated(6, 5)]
expect doubted(["=A"], at_time: "9:40") == [(0, :in_daytime(5))]
expect doubted(["=A"], at_time: each("07:59", "14:00")) == []

type Hour = Int where 0 <= it <= 2

// Every note is on 9 or 10 March, in a calendar log.
type Line = heading | note(is_tenth: Bool, hour: Hour, is_r_leo: Bool, is_set_aside: Bool)

test "backward times are those that someone would find by looking up the page" (lines: List<Line>) {
  var text = opening_with(dates: "calendar", star: "Mira"), expected = Backsteps()
  for at, line in lines {
    :note(is_tenth, hour, is_r_leo, is_set_aside) = line else {
      text.add("star Mira\n")
      continue
    }

    (cross, star) = (if is_set_aside { "x " } else { "" }, if is_r_leo { "R Leo: " } else { "" })
    text.add("{cross}2024-03-{9 + Int(is_tenth)} 2{hour}:00 {star}=A\n")
    up = lines[..at].find_last_where(it => it is not :note(_, _, _, true)) else continue
    if lines[up] is :note(was_tenth, later, _, _) and was_tenth == is_tenth and later > hour {
      if not is_set_aside { expected[at + 5] = up + 5 }
    }
  }

  expect backsteps_in(read_logbook(text).notes) == expected
}

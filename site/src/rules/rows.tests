import zone
import ./charts { read_charts }
import ./fixtures { opening, opening_with, usual_charts }
import ./notes { read_logbook }

// ABC's night, below a log that has given DEF a clock.
const above = opening_with(observer: "DEF") + opening + "2024-03-09\n"

fn rows_from(log: Str, chart_text: Str = usual_charts) -> List<Text> {
  rows_of(read_logbook(above + log).notes, read_charts(chart_text).as_revised(), 15m)
    .map(row => "{zone.format("%H:%M", row.moment)} {row.reading.text()}")
}

expect rows_from("") == []

expect rows_from("21:00 A2V3B\n22:00 B+2\n23:00 B-1\n23:30 =C\n00:30 <C")
  == ["21:00 6.40", "22:00 7.20", "23:00 6.90", "23:30 8.00", "00:30 <8.00"]

// Notes are combined across midnight, and in whatever order they were written.
expect rows_from("00:05 =B\n23:55 =A") == ["00:00 6.50"]

// The window includes its last minute, and doesn't chain.
expect rows_from("21:00 =A\n21:15 =A\n21:16 =B\n21:30 =C") == ["21:07 6.00", "21:23 7.50"]

// A limit moves neither the magnitude nor the time of the estimates around it.
expect rows_from("20:50 <C\n21:00 =A\n21:01 <C\n21:10 =B")
  == ["20:50 <8.00", "21:01 <8.00", "21:05 6.50"]

expect rows_from("21:00 <B\n21:00 <C") == ["21:00 <7.00", "21:00 <8.00"]

expect rows_from("21:00 =A\n21:02 Mira: =A\n21:04 =B") == ["21:02 6.50", "21:02 3.00"]

expect rows_from("21:00 =A\nobserver DEF\n2024-03-09 21:01 R Leo: =B")
  == ["21:00 6.00", "21:01 7.00"]

expect rows_from("21:00 =A\nx 21:01 =C\n21:02 =Z\n21:03 Algol: =A") == ["21:00 6.00"]

test "a revision leaves other stars, and the same letter on other charts, alone" {
  log = "20:00 A1V1B\n21:00 A1V1C\n22:00 <B\n23:00 Mira: =B"
  expect rows_from(log, chart_text: usual_charts.replace("B 7.0", "B 7.0 -> 7.4"))
    == ["20:00 6.70", "21:00 7.00", "22:00 <7.40", "23:00 4.00"]
}

type Minute = Int where 0 <= it < 60
data Jotting { minute: Minute, is_mira: Bool, is_limit: Bool, is_faint: Bool }

// Takes the earliest estimate that's left, with all those in its window, until there are none.
fn slow_model(jottings: [Jotting]) -> List<Text> {
  level = [[600, 700], [300, 400]]
  var left = jottings.sorted_by(it => it.minute), rows = List<Text>()
  while not left.is_empty() {
    first = left.remove(0)
    var group: List<Jotting> = [first], others = List<Jotting>()
    for it in left {
      joins = not first.is_limit and not it.is_limit and it.is_mira == first.is_mira
      if joins and it.minute - first.minute <= 15 { group.push(it) } else { others.push(it) }
    }

    left = others
    total = group.sum(it => level[if it.is_mira { 1 } else { 0 }][if it.is_faint { 1 } else { 0 }])
    magnitude = ((F64(total) / F64(group.size)).round() / 100.0).to_fixed(2)
    minute = group.sum(it => it.minute) / group.size
    rows.push("21:{minute.zero_pad(2)} {if first.is_limit { "<" } else { "" }}{magnitude}")
  }

  rows
}

test "the rows match a slow model" (jottings: List<Jotting>) {
  lines = jottings.map(it => {
    star = if it.is_mira { "Mira" } else { "R Leo" }
    sign = if it.is_limit { "<" } else { "=" }
    "21:{it.minute.zero_pad(2)} {star}: {sign}{if it.is_faint { "B" } else { "A" }}"
  })

  expect rows_from(lines.join("\n")).sorted() == slow_model(jottings).sorted()
}

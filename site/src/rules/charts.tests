import ./fixtures { listed_in_charts }
import ./slips { run_together, slips_of }

fn stars_read(text: Str) -> List<Text> {
  read_charts(text).stars.map(it => "{it.id.chart} {it.id.label} {it.charted} {it.current()}")
}

const two_charts = "chart R Leo\nA 5.6\nB 6.4 -> 6.55 # Tycho\n\nchart  R CrB\nB 7.2"
const r_leo_a = StarId { chart: "R Leo", edition: "", label: "A" }
const r_leo_b = StarId { chart: "R Leo", edition: "", label: "B" }

expect stars_read(two_charts) == ["R Leo A 5.60 5.60", "R Leo B 6.40 6.55", "R CrB B 7.20 7.20"]
expect read_charts(two_charts).as_charted().get(r_leo_b) == 6.4
expect read_charts(two_charts).as_revised().get(r_leo_b) == 6.55

test "a chart can be pasted from a spreadsheet or a letter" {
  line = each("A\t-1.4\r", "A,-1.4", "A = −1.4", "\u{a0}A -1.4")
  expect stars_read("Chart: Mira\n{line}") == ["Mira A -1.40 -1.40"]
}

expect stars_read("chart R Leo\nA 5.6\nstar Mira\nA 3.0 → 3.1")
  == ["R Leo A 5.60 5.60", "Mira A 3.00 3.10"]

expect listed_in_charts("A 5.6") == [1]
expect listed_in_charts("chart\nA 5.6") == [1, 2]
expect listed_in_charts("chart Mira\nA\nB 64.0\nV 6.4\nC 6.4 ->\nD 6,4\nE 7.0") == [2, 3, 4, 5, 6]
expect stars_read("chart Mira\nA 5.6\nA 5.9") == ["Mira A 5.60 5.60"]
expect listed_in_charts("chart Mira\nA 5.6\nA 5.9") == [3]

test "the stars under a misspelled heading don't join the chart above" {
  heading = each("chrt R Leo", "chrt Algol", "R Leo")
  expect stars_read("chart Mira\nA 5.6\n{heading}\nB 6.4") == ["Mira A 5.60 5.60"]
}

test "a chart ends at any line that may be another's heading" {
  heading = each(
    "chrt V1500 Cyg",
    "Mira",
    "chart:Mira",
    "chart=Mira",
    "V1500 Cyg",
    "V 1500",
    "V 12",
    "B 64",
    "30 Her",
    "3C 273",
    "HD 12345",
    "SN 1987A",
    "RX J0527.8",
  )
  text = "chart R Leo\nA 5.6\n{heading}\nD 12.0\nchart Z Cam\nA 10.0"
  expect stars_read(text) == ["R Leo A 5.60 5.60", "Z Cam A 10.00 10.00"]
  expect listed_in_charts(text) == [3, 4]
  expect read_charts(text).problems[1].message.starts_with("This is left out until line 3 ")
}

test "one bad star doesn't spoil the chart" {
  slip = each("B", "B 64.0", "B 6,4", "B 6.456", "B 6.4 Tycho", "B1 6.4", "64 6.4->", "A 5.7")
  text = "chart Mira\nA 5.6\n{slip}\nD 12.0"
  expect stars_read(text) == ["Mira A 5.60 5.60", "Mira D 12.00 12.00"]
    and listed_in_charts(text) == [3]
}

test "no slip in a heading puts its stars on the chart above" {
  misleading = slips_of("chart {each("Mira", "V1500 Cyg", "30 Her", "3C 273")}").filter(slip => {
    read_charts("chart R Leo\nA 5.6\n{slip}\nD 12.0").stars.count(it => it.id.chart == "R Leo") != 1
  })

  expect misleading == []
}

test "no heading that's run on from a star's line puts its stars on the chart above" {
  last = each("B 6.4", "B 6", "64 6.4", "B 6.4 -> 6.55", "B,6.4,", "B 6.4 Tycho", "B")
  heading = each("chart ", "Chart: ", "star ", "chart:", "STAR:", "edition:")
  text = "chart R Leo\nA 5.6\n{last}\n{heading}Mira\nD 12.0"
  expect stars_read(run_together(text, 3, each("", " "))) == ["R Leo A 5.60 5.60"]
}

test "a revision rewrites one line, and keeps its remark" {
  expect with_revision(two_charts, r_leo_a, 5.7) == two_charts.replace("A 5.6", "A 5.60 -> 5.70")
  undone = two_charts.replace("B 6.4 -> 6.55 #", "B 6.40  #")
  expect with_revision(two_charts, r_leo_b, each(none, 6.4)) == undone
}

expect stars_read(with_revisions_settled(two_charts))[1] == "R Leo B 6.55 6.55"

test "accepting settles every revised star, on every chart" {
  text = "chart R Leo\nA 5.6 -> 5.7\nB 6.4 -> 6.55 # Tycho\nC 7.0\nchart Mira\nA 3.0 -> 2.9"
  expect with_revisions_settled(text)
    == "chart R Leo\nA 5.70\nB 6.55  # Tycho\nC 7.0\nchart Mira\nA 2.90"
}

type Place = Int where 0 <= it < 3
type Step = revise(Place, Charted) | take_back(Place) | accept

test "any run of revisions leaves the charts as a plain list would be" (steps: List<Step>) {
  ids = [r_leo_a, r_leo_b, StarId { chart: "R CrB", edition: "", label: "B" }]
  var text = Text(two_charts)
  var charted: List<Charted> = [5.6, 6.4, 7.2], current: List<Charted> = [5.6, 6.55, 7.2]
  for step in steps {
    match step {
      :revise(at, magnitude) => {
        text = with_revision(text, ids[at], magnitude)
        current[at] = magnitude
      }
      :take_back(at) => {
        text = with_revision(text, ids[at], none)
        current[at] = charted[at]
      }
      :accept => {
        text = with_revisions_settled(text)
        charted = current
      }
    }

    charts = read_charts(text)
    expect charts.stars.map(it => it.id) == ids and charts.problems.is_empty()
    expect charts.as_charted().values() == charted and charts.as_revised().values() == current
    expect line_at(text, 3).ends_with("# Tycho")
  }
}

test "a revision changes one star in the catalog" (magnitude: Charted) {
  star = read_charts(two_charts).stars[each(0..3)]
  var expected = read_charts(two_charts).as_revised()
  expected[star.id] = magnitude
  revised = read_charts(with_revision(two_charts, star.id, magnitude))
  expect revised.as_revised() == expected
  expect revised.as_charted() == read_charts(two_charts).as_charted()
}

test "a chart that's pasted onto the end of another's last line doesn't join it" {
  expect stars_read("chart R Leo\nA 5.6\nB 6.4 -> 6.5chart Mira\nD 12.0") == ["R Leo A 5.60 5.60"]
}

test "a whole number isn't a magnitude, and may be part of a variable's name" {
  text = "chart R Leo\nA 6.0\n{each("M 31", "K 21")}\nB 3.0"
  expect stars_read(text) == ["R Leo A 6.00 6.00"] and listed_in_charts(text) == [3, 4]
  expect read_charts(text).problems[0].message.starts_with("A magnitude needs its point")
}

expect listed_in_charts("chart R Leo\nA 6.0\nK 12.0\nB 3.0") == []

test "a revision needs its point too" {
  text = "chart R Leo\nA 6.0\nK 12.0 -> 13\nB 3.0"
  expect stars_read(text) == ["R Leo A 6.00 6.00", "R Leo B 3.00 3.00"]
    and listed_in_charts(text) == [3]
}

type Tenths = Int where -270 <= it <= 350

fn with_point(tenths: Tenths) -> Text { (F64(tenths) / 10.0).to_fixed(1) }

test "a star that loses any point is listed, and never read" (charted: Tenths, revised: Tenths?) {
  var sound = "{each("K", "AB", "64", "χ")}{each(" ", "\t", " = ", ",")}{with_point(charted)}"
  if revised is some(it) { sound.add("{each(" -> ", "→")}{with_point(it)}") }
  expect listed_in_charts("chart R Leo\nA 6.0\n{sound}\nB 3.0") == []

  // With no arrow, what's left may be a name, so the star below may be another chart's.
  (first, last) = (sound.cut('.'), sound.cut_last('.'))
  slip = each(first.0 + (first.1 else ""), last.0 + (last.1 else ""), sound.replace(".", ""))
  text = "chart R Leo\nA 6.0\n{slip}\nB 3.0"
  expect listed_in_charts(text) == if revised is none { [3, 4] } else { [3] }
  expect read_charts(text).stars.map(it => it.line) == if revised is none { [2] } else { [2, 4] }
}

fn by_edition(text: Str) -> List<Text> {
  read_charts(text).stars.map(it => "{it.id.edition} {it.id.label} {it.charted} {it.current()}")
}

test "each edition has its own labels, and naming it again continues it" {
  text = "chart R Leo\nedition 026.04\nA 6.0\nEdition: X2811b\nA 6.8\nedition x2811B\n"
    + "chart Mira\nA 3.0\nchart R Leo\nedition 026.04\nB 7.0\nA 6.1"
  expect by_edition(text)
    == ["026.04 A 6.00 6.00", "X2811b A 6.80 6.80", " A 3.00 3.00", "026.04 B 7.00 7.00"]
  expect read_charts(text).editions_of("R Leo") == ["026.04", "X2811b", "x2811B"]
  expect read_charts(text).editions_of("Mira").is_empty() and listed_in_charts(text) == [12]
}

test "stars outside a variable's editions are listed, above them or below" {
  text = "chart R Leo\nA 5.0\nedition 1972\nA 6.0\nB\nchart R Leo\nC 8.0"
  expect by_edition(text) == ["1972 A 6.00 6.00"] and listed_in_charts(text) == [2, 5, 7]
}

test "an edition line that can't be read ends the chart, with its later editions" {
  line = each(
    "edition",
    "edition 2011 b",
    "editon 2011",
    "editon 2011.5",
    "edition=026.04",
    "Edition,026.04",
    "B 7.0edition 2011",
    "B 7.0 edition 2011",
  )
  text = "chart R Leo\nedition 1972\nA 6.0\n{line}\nC 8.0\nedition 2020\nD 9.0\nchart Mira\nA 3.0"
  expect by_edition(text) == ["1972 A 6.00 6.00", " A 3.00 3.00"]
  expect listed_in_charts(text) == [4, 5, 6, 7]
}

expect listed_in_charts("edition 1972\nA 6.0\nchart R Leo\nA 6.0") == [1, 2]

test "no slip in an edition line that's listed puts its stars on the edition above" {
  misleading = slips_of("edition {each("2011", "026.04", "2011.5", "X2811b")}").filter(slip => {
    charts = read_charts("chart R Leo\nedition 1972\nA 5.6\n{slip}\nD 12.0")
    charts.problems.any(it => it.line == 4)
      and charts.stars.count(it => it.id.edition == "1972") != 1
  })

  expect misleading == []
}

// The README warns of this one.
expect by_edition("chart R Leo\nedition 1972\nediton 026.04") == ["1972 editon 26.04 26.04"]

// The line given is line 4.
fn linking(line: Str) -> Text {
  "chart R Leo\nedition 1972\nA 6.0\n{line}\nC 8.0\nedition 2011\nA 6.8 -> 6.9\nchart Mira\nedition 9\nZ 3.0"
}

test "a linked star has both magnitudes of the star that it names" {
  text = linking(each("B same as 2011 A", "B = Same As 2011 A", "B\tsame as\t2011\tA\r"))
  expect by_edition(text)[1] == "1972 B 6.80 6.90" and listed_in_charts(text) == []
  expect read_charts(text).count_revised() == 1
}

test "a link that's made as a revision keeps its own charted magnitude" {
  text = linking(each("B 7.0 -> same as 2011 A", "B,7.0→same as 2011 A"))
  expect by_edition(text)[1] == "1972 B 7.00 6.90" and listed_in_charts(text) == []
}

test "a link can name an edition above, whatever signs its name has" {
  name = each("026.04", "a,b", "a=b", "1->2", "oldchart", "χ")
  text = "chart R Leo\nedition {name}\nA 6.0\nedition new\nB 7.0 -> same as {name} A"
  expect by_edition(with_revisions_settled(text))[1] == "new B 6.00 6.00"
}

test "a link that can't be used costs only its label" {
  text = linking(
    each(
      "B same as 2011 Z",
      "B same as 1999 A",
      "B same as 1972 A",
      "B same as 1972 B",
      "B same as 9 Z",
      "B 7.0 -> same as 2011 Z",
      "B 7 -> same as 2011 A",
      "B 7.0 same as 2011 A",
      "B same as 2011",
      "B same as",
      "B same as2011 A",
      "B same as 2011 A -> 7.0",
      "V same as 2011 A",
    )
  )
  expect by_edition(text).size == 4 and listed_in_charts(text) == [4]
}

expect listed_in_charts(linking("B same as 2011 Aedition 1980")) == [4, 5, 6, 7]
expect listed_in_charts(linking("B same as 2011 A\nB 7.0")) == [5]
expect listed_in_charts("chart R Leo\nB same as 2011 A\nC 8.0") == [2]

// Where there are no editions, a line isn't taken for a mistyped edition line or link.
expect listed_in_charts("chart R Leo\ndotted 6.456\nC 8.0") == [2]
expect listed_in_charts("chart R Leo\nB same as A\nC 8.0") == [2, 3]

test "two editions can link to one star, but not to each other's links" {
  link = each("B same as 2011 A", "B 7.0 -> same as 2011 A")
  expect listed_in_charts(linking("{link}\nedition 1980\nD same as 2011 A\nE same as 1972 B"))
    == [7]
}

test "any run of revisions keeps linked labels together" (steps: List<Step>) {
  var text = "chart R Leo\nedition 1\nA 6.8\nedition 2\nB same as 1 A\nedition 3\nC 7.0 -> same as 1 A # Tycho"
  ids = read_charts(text).stars.map(it => it.id)
  var charted: List<Charted> = [6.8, 6.8, 7.0], current: List<Charted> = [6.8, 6.8, 6.8]

  // C's link can be taken back until it's accepted.
  var is_linked = true, is_accepted = false
  for step in steps {
    if step == :take_back(2) and not is_accepted { is_linked = false }
    match step {
      :revise(at, _) | :take_back(at) => {
        typed: Charted? = if step is :revise(_, magnitude) { magnitude } else { none }
        text = with_revision(text, ids[at], typed)
        for other in 0..3 {
          if is_linked or (other == 2) == (at == 2) { current[other] = typed else charted[at] }
        }
      }
      :accept => {
        text = with_revisions_settled(text)
        (charted, is_accepted) = (current, true)
      }
    }

    charts = read_charts(text)
    expect charts.stars.map(it => it.id) == ids and charts.problems.is_empty()
    expect charts.as_charted().values() == charted and charts.as_revised().values() == current
    expect line_at(text, 5) == "B same as 1 A" and line_at(text, 7).ends_with("# Tycho")
    expect line_at(text, 7).contains("same as 1 A") == is_linked
  }
}

// Compares the download with a slow model, from the notebook's text to the CSV's cells. The model
// shares no code with the stages, so it covers the reading that the proofs take as given.
import csv
import ./lines { line_at }
import ./notebook { WindowMinutes }
import ./submission { changed_among, csv_text }

type Label = Int where 0 <= it < 3
type Few = Int where 1 <= it <= 4
type Hundredths = Int where 500 <= it <= 900

// Times are drawn near one of these, so that notes often fall together, or on each side of it.
table Around | minutes: Int {
  noon       | 12 * 60
  midnight   | 24 * 60
}

type Nearby = Int where -20 <= it <= 20

table Observer | clock: Str | minutes_ahead: Int | is_by_evening: Bool {
  ann          | "UT+5:30"  | 330                | true
  bob          | "UT-8"     | -480               | false
}

type Estimate = between(Label, Few, Few) | fainter(Label, Few) | brighter(Label, Few) | limit(Label)

type Flaw = empty | unreadable | uncharted | named

// A part is written as an estimate unless it's one of the few that are drawn with a flaw.
data Part { has_semicolon: Bool, estimate: Estimate, flaw: Flaw?, chance: Few }

fn Part.drawn_flaw(self) -> Flaw? {
  if @chance == 1 { @flaw } else { none }
}

type Edition = older | newer

data Jotting {
  observer: Observer,
  is_mira: Bool,
  is_second_night: Bool,
  around: Around,
  nearby: Nearby,
  estimate: Estimate,
  // What follows the first estimate on its line.
  more: [Part?; 2],
  is_set_aside: Bool,
  // What its log states for R Leo, whichever variable the note is of.
  edition: Edition?,
}

data Level { charted: Hundredths, revised: Hundredths? }

// A star on the older edition. A link names the next label on the newer one.
type OlderStar = own(Level) | linked | relinked(charted: Hundredths)

const labels = ["A", "B", "C"]

fn Jotting.star(self) -> Str {
  if @is_mira { "Mira" } else { "R Leo" }
}

fn Jotting.written(self) -> Int { (@around.minutes + @nearby) % 1440 }

// Minutes since 00:00 UT on 28 February 2024, which was JD 2460368.5.
fn Jotting.minute(self) -> Int {
  days = Int(@is_second_night) + Int(@observer.is_by_evening and @written() < 720)
  days * 1440 + @written() - @observer.minutes_ahead
}

fn Estimate.text(self) -> Text {
  match self {
    :between(at, before, after) => "{labels[at]} {before} V {after} {labels[(at + 1) % 3]}"
    :fainter(at, tenths) => "{labels[at]}+{tenths}"
    :brighter(at, tenths) => "{labels[at]}-{tenths}"
    :limit(at) => "<{labels[at]}"
  }
}

fn Part.text(self) -> Text {
  written: Text = match @drawn_flaw() {
    none => @estimate.text()
    some(:empty) => ""
    some(:unreadable) => "5"
    some(:uncharted) => "D+1"
    some(:named) => "Mira: {@estimate.text()}"
  }

  if @has_semicolon { ";{written}" } else { ", {written}" }
}

fn Jotting.parts(self) -> List<Part> { @more.filter_map(it => it) }
fn Jotting.flaws(self) -> List<Flaw> { @parts().filter_map(it => it.drawn_flaw()) }

// All that's before the first colon is taken for a name, so only what follows that has to be read.
fn Jotting.is_unreadable(self) -> Bool {
  flaws = @flaws()
  after_name = flaws[(flaws.find(:named) else -1) + 1..]
  after_name.any(it => it != :uncharted)
}

// The line as someone would split it by hand, with one estimate to a line.
fn Jotting.split(self) -> List<Jotting> {
  estimates = [@estimate] + @parts().map(it => it.estimate)
  estimates.map(estimate => Jotting { ..self, estimate, more: [none, none] })
}

fn Jotting.text(self) -> Text {
  estimates = @estimate.text() + @parts().map(it => it.text()).join("")
  time = "{@written() / 60}:{(@written() % 60).zero_pad(2)}"
  date = if @is_second_night { "2024-02-29" } else { "2024-02-28" }
  stated = if @edition is some(it) { "star R Leo\nedition {it.name}\n" } else { "" }
  "observer {@observer.name}\n{stated}star {@star()}\n{date}\n{if @is_set_aside { "x " } else { "" }}{time} {estimates}\n"
}

fn decimal(hundredths: Int) -> Text { "{hundredths / 100}.{(hundredths % 100).zero_pad(2)}" }

fn Level.text(self) -> Text {
  if @revised is some(it) { "{decimal(@charted)} -> {decimal(it)}" } else { decimal(@charted) }
}

// The first three levels are R Leo's, and the rest are Mira's. With no older stars, there are no
// editions.
fn notebook_of(jottings: [Jotting], levels: [Level], older: [OlderStar]) -> Notebook {
  var notes = "", charts = ""
  for it in Observer.all {
    keeping = if it.is_by_evening { "evening" } else { "calendar" }
    notes.add("observer {it.name}\nclock {it.clock}\ndates {keeping}\n")
  }

  for it in jottings { notes.add(it.text()) }
  for at, level in levels {
    if at % 3 == 0 {
      charts.add(if at == 0 { "\nchart R Leo" } else { "\nchart Mira" })
    }

    if at == 0 and not older.is_empty() { charts.add("\nedition newer") }
    charts.add("\n{labels[at % 3]} {level.text()}")
  }

  for at, star in older {
    link = "same as newer {labels[(at + 1) % 3]}"
    charts.add("\nchart R Leo\nedition older\n{labels[at]} ")
    charts.add(match star {
      :own(level) => level.text()
      :linked => link
      :relinked(charted) => "{decimal(charted)} -> {link}"
    })
  }

  Notebook { notes, charts }
}

fn rounded(total: Int, count: Int) -> Int {
  (F64(total) / F64(count) + 0.5).floor().to_int() else panic("that's a number")
}

// The older edition's levels come after Mira's.
fn Jotting.level(self, label: Int, levels: [Int]) -> Int {
  levels[label + if @is_mira { 3 } else if @edition == :older { 6 } else { 0 }]
}

fn older_level(star: OlderStar, named: Level) -> Level {
  match star {
    :own(level) => level
    :linked => named
    :relinked(charted) => Level { charted, revised: named.revised else named.charted }
  }
}

// Gives each note of R Leo the last edition that its observer stated.
fn looked_up(jottings: [Jotting]) -> List<Jotting> {
  List.filled_by(jottings.size, at => {
    own = jottings[..at + 1].filter(it => it.observer == jottings[at].observer)
    stated = own.filter_map(it => it.edition)
    Jotting { ..jottings[at], edition: if jottings[at].is_mira { none } else { stated.last() } }
  })
}

fn magnitude_text(group: [Jotting], levels: [Int]) -> Text {
  if group[0].estimate is :limit(at) { return "<{decimal(group[0].level(at, levels))}" }
  total = group.sum(it => match it.estimate {
    :between(at, before, after) => rounded(
      it.level(at, levels) * after + it.level((at + 1) % 3, levels) * before,
      before + after,
    )
    :fainter(at, tenths) => it.level(at, levels) + 10 * tenths
    :brighter(at, tenths) => it.level(at, levels) - 10 * tenths
    :limit(_) => panic("a limit is never in a group")
  })

  decimal(rounded(total, group.size))
}

// Returns the rows, and how many lines are listed besides any that are set aside.
fn slow_model(
  jottings: [Jotting],
  newer: [Level],
  older: [OlderStar],
  window_minutes: Int,
) -> (List<Text>, Int) {
  levels = newer + List.filled_by(older.size, at => older_level(older[at], newer[(at + 1) % 3]))
  kept = looked_up(jottings).filter(it => not it.is_set_aside).sorted_by(it => it.minute())
  sound = kept.filter(it => it.flaws().is_empty())
  placed = sound.filter(it => older.is_empty() or it.is_mira or it.edition is not none)
  listed = kept.size - placed.size
  var left = placed.flat_map(it => it.split())
  var rows = List<Text>()
  while not left.is_empty() {
    first = left.remove(0)
    var group: List<Jotting> = [first], others = List<Jotting>()
    for it in left {
      joins = (it.observer, it.is_mira) == (first.observer, first.is_mira)
        and it.estimate is not :limit(_)
        and first.estimate is not :limit(_)
        and it.minute() - first.minute() <= window_minutes
      if joins { group.push(it) } else { others.push(it) }
    }

    left = others
    day = 24_603_685_000 + rounded(group.sum(it => it.minute()) * 10_000, group.size * 1440)
    was = magnitude_text(group, levels.map(it => it.charted))
    now = magnitude_text(group, levels.map(it => it.revised else it.charted))
    var editions = List<Text>()
    for it in group {
      if it.edition is some(used) and not editions.has(used.name) { editions.push(used.name) }
    }

    rows.push(
      [
        first.star(),
        "{day / 10_000}.{(day % 10_000).zero_pad(4)}",
        now,
        if was == now { "" } else { was },
        "{group.size}",
        first.observer.name.upper_ascii(),
        group.map(it => it.estimate.text()).join(" / "),
        editions.join(" / "),
      ].join("|")
    )
  }

  (rows, listed)
}

fn downloaded(entries: [Entry]) -> List<Text> {
  csv.rows(csv_text(entries), ',')[1..]
    .map(cells => (cells[..2] + cells[3..8] + cells[9..]).join("|"))
}

fn compare(
  jottings: [Jotting],
  levels: [Level],
  older: [OlderStar],
  window_minutes: WindowMinutes = 15,
) {
  notebook = Notebook { ..notebook_of(jottings, levels, older), window_minutes }
  reduced = reduce(notebook)
  (expected, listed) = slow_model(jottings, levels, older, window_minutes)

  // A line that's set aside is listed too, if it can't be read.
  crossed = reduced.problems.count(it => line_at(notebook.notes, it.line).starts_with("x "))
  expect reduced.problems.size - crossed == listed and reduced.charts.problems.is_empty()
  expect crossed == jottings.count(it => it.is_set_aside and it.is_unreadable())

  entries = entries_of(reduced)
  expect downloaded(entries).sorted() == expected.sorted()
  expect downloaded(changed_among(entries)).sorted()
    == expected.filter(row => not row.contains("||")).sorted()
}

test "both downloads match a slow model" (jottings: List<Jotting>, levels: [Level; 6]) {
  compare(jottings.map(it => Jotting { ..it, edition: none }), levels, [])
}

test "so do those of a chart with editions and links" (
  jottings: List<Jotting>,
  levels: [Level; 6],
  older: [OlderStar; 3],
) {
  compare(jottings, levels, older)
}

test "and so do those with a window of nothing" (jottings: List<Jotting>, levels: [Level; 6]) {
  compare(jottings.map(it => Jotting { ..it, edition: none }), levels, [], window_minutes: 0)
}

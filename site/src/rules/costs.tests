// What a listed line of the notes takes with it, from the least to the most.
import ./fixtures {
  in_paris, lines_listed, listed_in_notes, notes_read, opening, reduced, rows, rows_in_ut,
  two_editions,
}
import ./headings { Heading, own_line }
import ./lines { line_at, with_line }
import ./mistakes { number_or_remark }
import ./notes { old_gmt, read_logbook }
import ./reduction { Reduction }
import ./slips { run_together, slips_of }
import ./submission { entries_of }

// Line 6 is the one given. Line 7 is the rest of its night, and line 8 is another night.
fn listed_around(line: Str) -> List<Int> {
  listed_in_notes("{in_paris}2024-03-09 21:40 =A\n{line}\n22:00 =A\n2024-03-11 21:40 =A")
}

fn editions(text: Str) -> List<Text> { read_logbook(text).notes.map(it => it.edition) }

test "one bad note costs itself, its night or its log, by the name that it has" {
  (name, listed, kept) = each(
    ("Mira", "6", "6.00 7.00 8.00"),
    ("V1500 Cyg", "6 7", "6.00 8.00"),
    ("Pole star", "6 7 8", "6.00"),
  )
  found = reduced(["2024-03-09 21:00 =A", "21:30 {name}: A 2 V", "22:00 =B", "2024-03-10 21:00 =C"])
  expect lines_listed(found.problems).map(it => "{it}").join(" ") == listed
  expect entries_of(found).map(it => it.magnitude).join(" ") == kept
}

// Lines that cost only themselves.

test "one bad note doesn't spoil the night" {
  text = "{in_paris}2024-03-09\n{each("21:70 =A", "21:40", "21:40 A 2 V", "9:40 pm =A")}\n22:00 =A"
  expect notes_read(text) == ["ABC R Leo 2024-03-09 21:00"] and listed_in_notes(text) == [6]
}

expect listed_around(each("21:50 =A,", "21:50 =A, B", "21:50 Mira: =A, R Leo: =A")) == [6]

test "an old note is listed however GMT is written, and costs no other note" {
  clock = each("GMT", "gmt", "GMT+1", "GMT - 5:30", "G M T", "Etc/GMT", "Etc/GMT+5")
  first = each("23:00 =A", "x 23:00 =A", "23:00 V1500 Cyg: =A", "23:00 Pole star : =A")
  text = "{in_paris}clock {clock}\n{each("1924-12-31", "1924-12-31/01", "1890-01-01")}\n"
    + "{first}\n01:00 =A\n1925-01-01 12:00 =A"
  logbook = read_logbook(text)
  expect logbook.problems.map(it => (it.line, it.message)) == [(7, old_gmt), (8, old_gmt)]
  expect logbook.notes.map(it => it.line) == [9]
}

expect listed_in_notes("{in_paris}clock GMT\n1924-12-31 23:00 =A, =B") == [6]

// Someone may hope that this sets a whole night aside.
expect listed_in_notes("{in_paris}x 2024-03-09\n21:40 =A") == [5]

// Lines that cost the rest of their night.

test "a mistyped date or time costs only the rest of its night" {
  slip = each("2024-02-30", "Mar 10", "10.3.2024", "2024-02-30 21:00 R CrB: <E", "21.40 A 2 V 3 B")
  text = "{in_paris}2024-03-09\n{slip}\n22:00 =A\n2024-03-11 21:40 =A"
  expect notes_read(text) == ["ABC R Leo 2024-03-11 20:40"] and listed_in_notes(text) == [6, 7]
}

test "a mistyped date isn't taken for a time, or for a heading" {
  slip = each("2024-03-10:", "2024:03:10", "10:03:24", "2024-03-1021:00 =A", "dates 2024-03-10/11")
  text = "{in_paris}2024-03-09/10\n{slip}\n21:40 =A"
  expect notes_read(text) == [] and listed_in_notes(text) == [6, 7]
}

test "a line that begins with a whole date costs only the rest of its night" {
  date = each("2024-03-10", "2024-03-10/11", "2024 Mar 10", "10 March 2024", "10/11-Mar-2024")
  weather = each("cloudy", "no stars", "starry, 5°", "fog until 23:00", "Mira 21:00 =A", "☁")
  expect listed_around("{each("", "x ")}{date}{each(" ", ": ", ",", "—")}{weather}") == [6, 7]
}

test "a note whose time lacks its colon costs only the rest of its night" {
  time = "{each("9", "21", "25")}{each(".", "", ",", ";", "h", " ", "-")}05"
  rest = each("Mira: A1V1B", "=A", "second R CrB: <E", "V1500 Cyg: B+2", "=A, B-5", "Mira: =A; <B")
  expect listed_around("{each("", "x ", "2024-03-10 ")}{time} {rest}") == [6, 7]
}

expect listed_around(each("21:4", "21:4 =A")) == [6, 7]

test "a weather line costs the rest of its night, unless it has a heading's word" {
  line = each("2024-03-10 cloudy", "21.00 Mira: A1V1B")
  found = reduced(["2024-03-09 21:40 =A", line, "21:00 =A", "2024-03-11 21:00 =B"])
  expect rows_in_ut(found) == ["ABC R Leo 6.00 2024-03-09 21:40", "ABC R Leo 7.00 2024-03-11 21:00"]
  expect lines_listed(found.problems) == [6, 7]

  ended =
    reduced(["2024-03-09 21:40 =A", "2024-03-10 star Mira", "21:00 =A", "2024-03-11 21:00 =B"])
  expect rows_in_ut(ended) == ["ABC R Leo 6.00 2024-03-09 21:40"]
    and lines_listed(ended.problems) == [6, 7, 8]
}

test "a night that's pasted onto the end of another's last line isn't given the night before" {
  expect notes_read("{in_paris}2024-03-09\n21:40 =A2024-03-10\n21:00 =B") == []
}

expect listed_around("21:50 =A{each(",", ", =B")}2024-03-10") == [6, 7]

// Headings that cost the night, and what they were to replace.

test "a star line with no name costs the star and the date, and one with an x costs nothing" {
  found = reduced([
    "2024-03-09 21:00 =A",
    "star",
    "2024-03-10 21:00 =B",
    "star Mira",
    "22:00 =A",
    "x star R Leo",
    "23:00 =C",
  ])
  expect lines_listed(found.problems) == [6, 7, 10]
  expect rows(found)
    == ["ABC R Leo 6.00 2460379.3750", "ABC R Leo 8.00 2460380.4583", "ABC Mira 3.00 2460380.4167"]
}

test "a clock or a way of dating that can't be read costs only that and the date" {
  (bad, mended) = each(("clock Paris", "clock UT"), ("dates night", "dates evening"))
  expect listed_in_notes("{opening}{bad}\n2024-03-09 21:00 =A") == [5, 6]
  expect listed_in_notes("{opening}2024-03-09\n{bad}\n{mended}\n21:00 =A\n2024-03-09 22:00 =A")
    == [6, 8]
}

// Lines that end the log, since they may be mistyped headings.

test "notes under a mistyped date or heading don't take the one before it" {
  slip = each("2024-02-30", "Mar 10", "clock Paris", "dates night", "str Mira", "obsrver DEF")
  text = "{in_paris}2024-03-09\n{slip}\n21:40 =A"
  expect notes_read(text) == [] and listed_in_notes(text) == [6, 7]
}

test "notes under a star's mistyped heading aren't the star's above" {
  slip = each("star:Mira", "tsar Mira", "Mira", "30 Her", "3C 273", "X Cyg", "Mira 21:00 =A")
  text = "{in_paris}2024-03-09 21:40 =A\n{slip}\n2024-03-10 21:00 A2V3B"
  expect notes_read(text) == ["ABC R Leo 2024-03-09 20:40"] and listed_in_notes(text) == [6, 7]
  expect read_logbook(text).problems[1].message.starts_with("This is left out until line 6 ")
}

test "notes under any bare designation aren't the star's above" (ra: u16, declination: u16) {
  degrees = each((declination % 90).zero_pad(2), (declination % 900).zero_pad(3))
  name = "{(ra % 24).zero_pad(2)}{(ra / 24 % 60).zero_pad(2)}{each("", "-", "−", "+")}{degrees}"
  line = "{name}{each("", ":", " 21:00 =A", " A2V3B")}"
  expect notes_read("{in_paris}2024-03-09\n{line}\n2024-03-10 21:00 =B") == []
}

test "notes under Mira's designation aren't the star's above" {
  text = "{in_paris}2024-03-09 21:40 =A\n0214-03\n2024-03-10 21:00 =B"
  expect notes_read(text) == ["ABC R Leo 2024-03-09 20:40"]
}

test "notes under an observer's mistyped heading aren't the observer's above" {
  slip = each("observer:DEF", "bserver DEF", "0bserver: DEF", "DEF", "Stan Walker")
  expect notes_read("{in_paris}{slip}\nclock UT\ndates evening\nstar Mira\n2024-03-10 21:00 =A")
    == []
}

test "a weather line, or a note whose time lacks its colon, ends the log if it has a heading's word" {
  word = each("observer", "Clock", "DATES", "star", "Edition")
  start = each("2024-03-10 ", "2024-03-10 haze", "2024-03-10")
  expect listed_around("{start}{word}{each(" Mira", ": Mira", ":Mira", "=Mira", "")}") == [6, 7, 8]
  expect listed_around("21.00 {word}{each(" Mira", "")}: =A") == [6, 7, 8]
}

test "so does a line with less than a whole date, or with more wrong than its colon" {
  line = each(
    "2024-02-30 cloudy",
    "2024-03 cloudy",
    "2024-03-101 cloudy",
    "2024-03-10/12 cloudy",
    "cloudy 2024-03-10",
    "2024-03 30 Her",
    "21.00 cloudy",
    "21.70 Mira: =A",
    "21.0 Mira: =A",
    "21.00 Mira: A 2 V",
    "21.00 =A, cloudy",
    "3C48 =A",
    "é1 Mira: =A",
  )
  expect listed_around(line) == [6, 7, 8]
}

// Lines that end the log, since they're headings that are in doubt or out of place.

test "a star line with a time in it is listed, and ends the log" {
  line = each("star Mira 22:00 A1V1B, B-5", "star Mira22:00 =A", "star Mira2024-03-09 22:00 A1V1B")
  found = reduced(["2024-03-09 21:00 =A", line, "star R Leo", "23:00 =B"])
  expect lines_listed(found.problems) == [6, 7, 8]
    and rows(found) == ["ABC R Leo 6.00 2460379.3750"]
}

test "an observer line is listed if the name has a colon in it" {
  found = reduced([
    "2024-03-09 21:00 =A",
    each("observer DEF 2024-03-09 22:00 A1V1B", "Observer location: Leeds"),
    "observer: GHI\nclock UT\ndates evening\nstar R Leo\n2024-03-10 21:00 =B",
  ])
  expect lines_listed(found.problems) == [6]
  expect rows(found) == ["ABC R Leo 6.00 2460379.3750", "GHI R Leo 7.00 2460380.3750"]
}

test "a name that's refused costs just what a mistyped heading does" {
  line = each(
    "star Mira 22:00 =A",
    "star Mira22:00",
    "star Mira #2",
    "star #2",
    "observer ABC 22:00 =A",
    "Observer: at: Leeds",
  )
  above = "observer DEF\nclock UT\ndates evening\nstar Mira{each("", "\n2024-03-09 21:00 =A")}"
  next = each("22:30 Mira: =A", "clock UT", "dates evening")
  below = "observer {each("ABC", "ABC\nclock UT", "DEF")}\nstar Mira\n2024-03-11 21:00 =A"
  (refused, mistyped) =
    (reduced([above, line, next, below]), reduced([above, line[1..], next, below]))
  expect rows(refused) == rows(mistyped)
    and lines_listed(refused.problems) == lines_listed(mistyped.problems)
  expect refused.problems[0].message.ends_with(
    if line.has('#') { number_or_remark } else { own_line }
  )
}

test "a log that's pasted onto the end of a remark isn't credited to the observer above" {
  rest = "clock Asia/Tokyo\ndates evening\nstar Mira\n2024-03-10\n21:00 =A"
  pasted = reduced(["2024-03-09", "21:40 =A # hazeobserver DEF", rest])
  expect rows_in_ut(pasted) == ["ABC R Leo 6.00 2024-03-09 21:40"]
  expect lines_listed(pasted.problems) == [7, 8, 9, 11]
  expect pasted.problems[0].message.starts_with("Put an “observer” line above this")
  expect pasted.problems[3].message.starts_with("This is left out until line 7 ")

  mended = reduced(["2024-03-09", "21:40 =A # haze", "observer DEF", rest])
  expect rows_in_ut(mended) == ["ABC R Leo 6.00 2024-03-09 21:40", "DEF Mira 3.00 2024-03-10 12:00"]
  expect lines_listed(mended.problems) == []
}

table Ending   | text: Str {
  sound        | "21:40 =A"
  set_aside    | "x 21:40 =A"
  uncharted    | "21:40 Nova: =Z"
  bad_estimate | "21:40 A 2 V"
  no_estimate  | "21:40"
  bad_time     | "21:70 =A"
  short_time   | "21:4"
  pointed_time | "21.40 Mira: =A"
  french_time  | "2024-03-09 21h40 =A"
  named_only   | "2024-03-09 Mira: =A"
  no_colon     | "2140 =A"
  several      | "21:40 =A, =B"
  empty_part   | "21:40 =A,"
  untimed_pair | "2024-03-09 =A; =B"
  no_time      | "2024-03-09 =A"
  bad_date     | "2024-02-30 21:40 =A"
}

test "a clock or a way of dating under any note costs just what a mistyped heading does" {
  above = "{in_paris}observer DEF\nclock UT\ndates evening\nstar Mira\n2024-03-09\n"
    + "{Ending.all[each(0..Ending.all.size)].text}\n{each("", "star Z Cam\n2024-03-10\n")}"
  below = "\n{each("", "observer ABC", "observer DEF")}\nstar Mira\n2024-03-11 21:00 =A"
  (stated, mistyped) =
    ("{above}{each("clock UT", "Dates: evening")}{below}", "{above}clck UT{below}")
  expect notes_read(stated) == notes_read(mistyped)
    and listed_in_notes(stated) == listed_in_notes(mistyped)
}

test "an edition line with no variable above it ends the log" {
  text = "{in_paris}edition 1972\nobserver ABC\n2024-03-09 21:00 R Leo: =A\nedition 2011\n"
    + "2024-03-10 21:00 R Leo: =A\n{in_paris}2024-03-11 21:00 =A"
  expect listed_in_notes(text) == [8, 9] and editions(text) == ["1972", ""]
}

// Lines that end the log, since they run into a heading.

test "a log that's pasted onto the end of another's last line isn't the first observer's" {
  text = "{in_paris}2024-03-09 21:40 =A{in_paris.replace("abc", "def")}2024-03-10 21:00 =B"
  expect notes_read(text) == []
}

expect listed_around("21:50 =A{each(",", ", =B")}star Mira") == [6, 7, 8]

test "a note that runs into a heading with no space after its colon ends the log" {
  found = reduced(["2024-03-09 21:00 =A{each("star:Mira", "observer:DEF")}", "22:00 =B"])
  expect lines_listed(found.problems) == [5, 6] and rows(found) == []
}

test "so does one that runs into such an edition line" {
  found = reduced(
    ["edition 1972", "2024-03-09 22:00 =B edition:2011", "2024-03-10 21:00 =A"],
    charts: "chart R Leo\nedition 1972\nA 6.0\nB 7.0\nedition 2011\nA 6.8\nB 7.8",
  )
  expect lines_listed(found.problems) == [6, 7] and rows(found) == []
}

// Some of these could be read as an estimate, as Mira's designation could.
const heading_values = ["Mira", "UT+1", "evening", "2011", "0214-03", "M-31"]

test "any line that runs into any heading ends its own observer's log, and nobody else's" {
  start = each(
    "2024-03-10",
    "2024-03-10 cloudy",
    "21:00",
    "21:00 =A",
    "x 21:00 A2V3B, B-5",
    "21:00 second Mira: =A",
    "21.00 =A",
    "see next page",
    "clock UT",
    "dates evening",
    "star Mira 22:00 =A",
  )
  (gap, heading, mark) =
    (each("", " "), Heading.all[each(0..Heading.all.size)], each(" ", ":", ": "))
  above = "edition 1\nobserver DEF\nclock UT\ndates evening\nstar R Leo\n2024-03-09"
  below =
    "22:00 =B\nobserver DEF\n2024-03-11 21:00 Mira: =A\nobserver ABC\n2024-03-11 21:00 R Leo: =B"
  charts = "chart R Leo\nedition 1\nB 7.0\nedition 2\nB 7.8\nchart Mira\nA 3.0"
  for value in heading_values {
    found = reduced([above, "{start}{gap}{heading.name}{mark}{value}", below], charts: charts)
    expect lines_listed(found.problems) == [11, 12, 14]
      and rows(found) == ["ABC R Leo 7.00 2460381.3750"]
  }
}

// What the end of a log takes from its observer, and from others.

fn reason_for(line: Int, found: Reduction) -> Text {
  found.problems.first_where(it => it.line == line)?.message else panic("that line isn't listed")
}

test "a note waits for the last line that may be a mistyped heading, and not for a late clock" {
  found = reduced([
    "2024-03-09 21:00 =A",
    "see next page",
    "clock UT",
    "22:00 =B",
    "tsar Mira",
    "23:00 =B",
  ])
  expect lines_listed(found.problems) == [6, 7, 8, 9, 10]
  expect rows(found) == ["ABC R Leo 6.00 2460379.3750"]
  expect reason_for(7, found).starts_with("Put an “observer” line above this")
  expect reason_for(8, found).starts_with("This is left out until line 6 ")
  expect reason_for(10, found).starts_with("This is left out until line 9 ")
}

test "it waits for a heading that's out of place only if that runs into another" {
  (heading, (more, awaited)) = (each("clock UT", "edition 1"), each(("", 6), ("star Mira", 7)))
  found = reduced(["2024-03-09 21:00 =A", "see next page", heading + more, "22:00 =B"])
  expect reason_for(8, found).starts_with("This is left out until line {awaited} ")
}

test "a mistyped clock or way of dating isn't forgotten when the observer comes back" {
  slip = each("lock UT", "UT+5", "clock:UT", "sates calendar", "calendar")
  restated = each("", "clock UT", "dates calendar")
  text = "{in_paris}{slip}\nobserver ABC\n{restated}\nstar Mira\n2024-03-10 01:00 =A"
  expect notes_read(text) == []
}

test "whatever ends a log ends its observer's editions" {
  line = each(
    "editon 2011",
    "2024-03-10 edition 2011",
    "edition",
    "edition 2011 b",
    "21:10 =Aedition 2011",
    "clock UT",
    "clouded out",
  )
  found = reduced(
    ["edition 1972", "2024-03-09 21:00 =A", line, "{opening}2024-03-10 21:00 =A"],
    charts: two_editions,
  )
  expect rows_in_ut(found) == ["ABC R Leo 6.00 2024-03-09 21:00"]
  expect entries_of(found)[0].was.is_empty() and lines_listed(found.problems) == [7, 12]
}

test "after a line that can't be read, another observer's log is read as usual" {
  text = "{in_paris}observer DEF\nclouded out\nobserver ABC\nstar Mira\n2024-03-10 21:40 =A"
  expect notes_read(text) == ["ABC Mira 2024-03-10 20:40"] and listed_in_notes(text) == [6]
}

test "a line that runs into a heading ends only its own observer's log" {
  found = reduced([
    "2024-03-09 21:00 =A\nobserver DEF\nclock UT\ndates evening",
    each("see next page", "2024-03-10 star Mira"),
    "observer ABC\nstar R Leo\n2024-03-11 21:00 =B",
  ])
  expect lines_listed(found.problems) == [9]
  expect rows(found) == ["ABC R Leo 6.00 2460379.3750", "ABC R Leo 7.00 2460381.3750"]
}

test "a clock that's refused leaves another observer with the one that they last stated" {
  text = "{in_paris}observer DEF\n21:40 =A # hazeobserver ABC\nclock UT\n"
    + "observer ABC\nstar Mira\n2024-03-10 21:00 =A"
  expect notes_read(text) == ["ABC Mira 2024-03-10 20:00"] and listed_in_notes(text) == [6, 7]
}

test "an observer whose name was mistyped doesn't go back to an old clock" {
  slip = each("bserver ABC", "observer")
  text = "{in_paris}observer DEF\n{slip}\n{each("clock UT", "dates calendar")}\n"
  expect notes_read("{text}observer ABC\nstar Mira\n2024-03-10 01:00 =A") == []
}

test "an observer whose name was mistyped doesn't go back to an old edition" {
  text = "{in_paris}edition 1972\nobserver DEF\n{each("bserver ABC", "observer")}\nstar R Leo\n"
    + "{each("edition", "editon")} 2011\n{in_paris}2024-03-10 21:00 =A"
  expect editions(text) == [""]
}

// Whatever a line costs, it misleads no note below it.

// Each heading and date here changes the notes below it, so none can be passed over unnoticed.
const two_logs = """
  observer ABC
  clock UT+1
  dates evening
  star R Leo
  2024-03-09
  01:00 =A
  star Mira
  9 Apr 2024 02:00 =A
  observer ABC
  clock UT-5
  dates calendar
  observer DEF
  clock UT
  dates evening
  star Z Cam
  2024-05-09/10
  03:00 =A
  2024-05-19/20
  03:30 =A
  observer ABC
  star T Cep
  2024-06-09 04:00 =A
  observer DEF
  clock UT+9
  observer ABC
  observer DEF
  star Mira
  2024-07-09 05:00 =A
  """

test "no slip that's listed as a problem gives a note another observer, star or time" {
  number = each(1..=28)
  meant = read_logbook(two_logs)
  expect meant.notes.size == 6 and meant.problems.is_empty()
  misleading = slips_of(line_at(two_logs, number)).filter(slip => {
    logbook = read_logbook(with_line(two_logs, number, slip))
    logbook.problems.any(it => it.line == number)
      and logbook.notes.any(it => not meant.notes.has(it))
  })

  expect misleading == []
}

test "no two lines that are run together, and listed as a problem, mislead the notes below" {
  text =
    each(Text(two_logs), two_logs.replace("observer ", "Observer: ").replace("star ", "STAR:\t"))
  number = each(1..28)
  logbook = read_logbook(run_together(text, number, each("", " ")))
  if logbook.problems.any(it => it.line == number) {
    expect logbook.notes.filter(it => not read_logbook(text).notes.has(it)).map(it => it.line) == []
  }
}

const changing_editions = """
  observer ABC
  clock UT
  star Mira
  edition 1
  star R Leo
  edition 1972
  2024-03-09/10 21:00 =A
  edition 026.04
  22:00 =A
  star Mira
  edition X2811b
  23:00 R Leo: =A
  observer DEF
  clock UT
  star R Leo
  edition 2011
  2024-04-09/10 21:00 =A
  observer ABC
  clock UT
  2024-05-09/10 21:00 R Leo: =A
  22:00 Mira: =A
  """

test "no slip that's listed as a problem gives a note another edition" {
  number = each(3, 4, 5, 6, 8, 10, 11, 13, 15, 16, 18)
  meant = read_logbook(changing_editions).notes.map(it => (it.line, it.edition))
  expect meant.map(it => it.1) == ["1972", "026.04", "026.04", "2011", "026.04", "X2811b"]
  misleading = slips_of(line_at(changing_editions, number)).filter(slip => {
    logbook = read_logbook(with_line(changing_editions, number, slip))
    logbook.problems.any(it => it.line == number)
      and logbook.notes.any(
        it => not it.edition.is_empty() and not meant.has((it.line, it.edition))
      )
  })

  // Figures alone are a mistyped date, which costs only the rest of its night. The README says so.
  expect misleading == if number == 8 { ["026.04"] } else { [] }
}

type Name = ann | bob | cy
type Hours = Int where 0 <= it <= 2

// A log of one note, which states its clock, its way of dating or both.
data Paste { observer: Name, hours: Hours?, states_dates: Bool, ending: Ending, runs_on: Bool }

test "however logs are pasted, a note is its own observer's, on their clock" (pastes: List<Paste>) {
  var text = "", clocks = Map<Name, Text>(), meant = Map<Int, (Text, Text?)>()
  for it in pastes {
    is_lost = text.ends_with("haze")
    text.add("observer {it.observer.name}\n")
    if it.hours is some(hours) {
      text.add("clock UT+{hours}\n")
      if not is_lost { clocks[it.observer] = "UT+{hours}" }
    }

    if it.states_dates or it.hours is none { text.add("dates evening\n") }
    text.add("star Mira\n2024-03-09/10\n{it.ending.text}")
    meant[text.lines().size] = (it.observer.name.upper_ascii(), clocks.get(it.observer))
    text.add(if it.runs_on { " # haze" } else { "\n" })
  }

  for note in read_logbook(text).notes {
    expect meant.get(note.line) == some((note.observer, some(note.timing.clock)))
  }
}

type Variable = mira | algol
type Printing = first | second | third

table Stop   | text: Str {
  prose      | "clouded out"
  nameless   | "edition"
  two_names  | "edition 2011 star Mira"
  dated      | "2024-03-10 edition 2011"
  run_on     | "21:00 =Aedition 2011"
  late_clock | "21:70 =A\nclock UT"
}

type Deed = state(Variable, Printing) | jot(Variable) | stop(Stop)

test "a note's edition is the one that someone would find by looking up its observer's logs" (
  logs: List<(Name, Deed)>,
) {
  var text = "", expected = List<Text>()
  for at, (observer, deed) in logs {
    text.add("observer {observer.name}\nclock UT\nstar R Leo\n2024-03-09/10\n")
    text.add(match deed {
      :state(variable, printing) => "star {variable.name}\nedition {printing.name}\n"
      :jot(variable) => "21:00 {variable.name}: =A\n"
      :stop(it) => "{it.text}\n"
    })

    :jot(variable) = deed else continue
    own = logs[..at].filter(it => it.0 == observer).map(it => it.1)
    last = own.last_where(it => it is :stop(_) or (it is :state(other, _) and other == variable))
    expected.push(if last is some(:state(_, printing)) { printing.name } else { "" })
  }

  expect editions(text) == expected
}

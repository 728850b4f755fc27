import ./fixtures { in_paris, listed_in_notes, notes_read }

test "a night's notes are dated by its evening" {
  text = "{in_paris}2024-03-09\n21:40 A2V3B\n\n02:30 R CrB: <E  # moon\n23:00 B+1\r\n"
  expect notes_read(text)
    == ["ABC R Leo 2024-03-09 20:40", "ABC R CrB 2024-03-10 01:30", "ABC R Leo 2024-03-09 22:00"]
  expect read_logbook(text).notes.map(it => (it.line, it.remark)) == [(6, ""), (8, "moon"), (9, "")]
  expect listed_in_notes(text) == []
}

expect notes_read("{in_paris}9 Mar 2024\t21:40\tA2V3B\n02:00 =A")
  == ["ABC R Leo 2024-03-09 20:40", "ABC R Leo 2024-03-10 01:00"]

expect notes_read("{in_paris}dates calendar\n2024-03-09 02:00 =A\n2024-03-09/10 02:00 =A")
  == ["ABC R Leo 2024-03-09 01:00", "ABC R Leo 2024-03-10 01:00"]

// Paris changed its clocks in the morning after these evenings.
expect notes_read("{in_paris}2024-03-30 03:30 =A") == ["ABC R Leo 2024-03-31 01:30"]

expect notes_read("{in_paris}2024-10-26 02:30 first =A\n02:30 second =A")
  == ["ABC R Leo 2024-10-27 00:30", "ABC R Leo 2024-10-27 01:30"]

expect listed_in_notes("{in_paris}2024-10-26 02:30 =A") == [5]

test "no heading is guessed at" {
  missing = each("observer abc\n", "clock Europe/Paris\n", "dates evening\n", "star R Leo\n")
  text = "{in_paris.replace(missing, "")}2024-03-09 21:40 =A"
  expect notes_read(text) == [] and listed_in_notes(text).has(4)
}

test "observers keep their own clocks, and inherit nothing" {
  text = "{in_paris}2024-03-09\nobserver DEF\nstar Mira\n2024-03-09 21:40 =A\n"
    + "observer ABC\nstar Mira\n21:40 =A\n2024-03-09 21:40 =A"
  expect listed_in_notes(text) == [8, 11]
  expect notes_read(text) == ["ABC Mira 2024-03-09 20:40"]
}

test "a note that's set aside still dates the ones below it, and can be put back" {
  text = "{in_paris}2024-03-09 21:40 =A  # haze\n22:00 =B"
  crossed = with_note_set_aside(with_note_set_aside(text, 5, true), 5, true)
  expect line_at(crossed, 5) == "x 2024-03-09 21:40 =A  # haze"
  expect read_logbook(crossed).notes.map(it => it.is_set_aside) == [true, false]
  expect notes_read(crossed) == notes_read(text)
  expect with_note_set_aside(crossed, 5, false) == text
}

// Those in a variable's name or in a remark part no estimates.
fn separators_in(rest: Str) -> Int {
  rest.cut('#').0.split(':').list().last()?.bytes.count(it => it is ',' | ';') else 0
}

test "any line that starts with a time is a note or a problem" (rest: Text) {
  logbook = read_logbook("{in_paris}2024-03-09\n21:40 {rest.replace("\n", " ")}")
  expect logbook.notes.count(it => it.place == 0) + logbook.problems.size == 1
  expect logbook.notes.size == 0 or logbook.notes.size == 1 + separators_in(rest)
}

expect read_logbook("{in_paris}2024-03-09\nX 21:40 =A").notes.map(it => it.is_set_aside) == [true]
expect read_logbook("{in_paris}str Mira").problems[0].message.starts_with("Did you mean “star”?")

test "an observer doesn't take the star of the log above" {
  expect notes_read("{in_paris}observer DEF\nclock UT\ndates evening\n2024-03-09 21:40 =A") == []
}

test "an observer's name is put in capitals in any alphabet, and is one observer in either case" {
  (first, again) = each(("Müller", "MÜLLER"), ("Иванов", "ИВАНОВ"))
  text = "{in_paris.replace("abc", first)}2024-03-09 21:40 =A\n"
    + "observer {again}\nstar Mira\n2024-03-10 21:40 =A"
  expect notes_read(text) == ["{again} R Leo 2024-03-09 20:40", "{again} Mira 2024-03-10 20:40"]
}

test "a clock or a way of dating can follow any line but a note" {
  above = each(
    "star Mira",
    "2024-03-09",
    "2024-02-30",
    "10.3.2024",
    "2024-03-09 cloudy",
    "# 21:40 =A",
    "clock UT+3",
  )
  text = "{in_paris}{above}\nclock UT\ndates calendar\nstar Mira\n2024-03-10 01:00 =A"
  expect notes_read(text) == ["ABC Mira 2024-03-10 01:00"]
}

expect listed_in_notes(
  "{in_paris}clock {each("UTC", "UT+1", "Europe/London")}\n1924-12-31 23:00 =A"
) == []

test "any line at all is read without a panic, and the note below it is used or listed" (
  line: Text,
) {
  logbook = read_logbook("{in_paris}2024-03-09\n{line.replace("\n", " ")}\n22:00 =A")
  expect logbook.notes.count(it => it.line == 7) + logbook.problems.count(it => it.line == 7) == 1
}

test "a line's estimates share its time, variable, edition, remark and x" {
  text = "{in_paris}star Mira\nedition 1972\nstar R Leo\n"
    + "x 2024-10-26 02:30 second Mira: A1V1B,A+4; <B # haze, low"
  notes = read_logbook(text).notes
  expect notes.map(it => (it.place, it.comparison.text()))
    == [(0, "A 1 V 1 B"), (1, "A+4"), (2, "<B")]
  expect notes_read(text) == List.filled(3, "ABC Mira 2024-10-27 01:30")
  expect notes.all(it => (it.line, it.edition, it.remark) == (8, "1972", "haze, low"))
  expect notes.all(it => it.is_set_aside)
}

test "a variable's name may still have a comma or a semicolon" {
  name = each("Nova Cyg, 1975", "Mira; A", "M-1, nova")
  expect notes_read("{in_paris}2024-03-09 21:40 {name}: =A") == ["ABC {name} 2024-03-09 20:40"]
}

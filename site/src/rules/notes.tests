import zone

const preamble = "observer abc\nclock Europe/Paris\ndates evening\nstar R Leo\n"

fn listed(text: Str) -> List<Text> {
  read_logbook(text).notes.map(note => {
    "{note.observer} {note.star} {zone.format("%F %H:%M", note.timing.moment)}"
  })
}

fn lines_refused(text: Str) -> List<Int> { read_logbook(text).problems.map(it => it.line) }

test "a night's notes are dated by its evening" {
  text = "{preamble}2024-03-09\n21:40 A2V3B\n\n02:30 R CrB: <E  # moon\n23:00 B+1\r\n"
  expect listed(text)
    == ["ABC R Leo 2024-03-09 20:40", "ABC R CrB 2024-03-10 01:30", "ABC R Leo 2024-03-09 22:00"]
  expect read_logbook(text).notes.map(it => (it.line, it.remark)) == [(6, ""), (8, "moon"), (9, "")]
  expect lines_refused(text) == []
}

expect listed("{preamble}9 Mar 2024\t21:40\tA2V3B\n02:00 =A")
  == ["ABC R Leo 2024-03-09 20:40", "ABC R Leo 2024-03-10 01:00"]

expect listed("{preamble}dates calendar\n2024-03-09 02:00 =A\n2024-03-09/10 02:00 =A")
  == ["ABC R Leo 2024-03-09 01:00", "ABC R Leo 2024-03-10 01:00"]

// Paris changed its clocks in the morning after these evenings.
expect listed("{preamble}2024-03-30 03:30 =A") == ["ABC R Leo 2024-03-31 01:30"]

expect listed("{preamble}2024-10-26 02:30 first =A\n02:30 second =A")
  == ["ABC R Leo 2024-10-27 00:30", "ABC R Leo 2024-10-27 01:30"]

expect lines_refused("{preamble}2024-10-26 02:30 =A") == [5]

test "no heading is guessed at" {
  missing = each("observer abc\n", "clock Europe/Paris\n", "dates evening\n", "star R Leo\n")
  text = "{preamble.replace(missing, "")}2024-03-09 21:40 =A"
  expect listed(text) == [] and lines_refused(text).has(4)
}

test "observers keep their own clocks, and inherit nothing" {
  text = "{preamble}2024-03-09\nobserver DEF\nstar Mira\n2024-03-09 21:40 =A\n"
    + "observer ABC\nstar Mira\n21:40 =A\n2024-03-09 21:40 =A"
  expect lines_refused(text) == [8, 11]
  expect listed(text) == ["ABC Mira 2024-03-09 20:40"]
}

test "notes under a mistyped date or heading don't take the one before it" {
  slip = each("2024-02-30", "Mar 10", "clock Paris", "dates night", "str Mira", "obsrver DEF")
  text = "{preamble}2024-03-09\n{slip}\n21:40 =A"
  expect listed(text) == [] and lines_refused(text) == [6, 7]
}

test "one bad note doesn't spoil the night" {
  text = "{preamble}2024-03-09\n{each("21:70 =A", "21:40", "21:40 A 2 V", "9:40 pm =A")}\n22:00 =A"
  expect listed(text) == ["ABC R Leo 2024-03-09 21:00"] and lines_refused(text) == [6]
}

test "a note that's set aside still dates the ones below it, and can be put back" {
  text = "{preamble}2024-03-09 21:40 =A  # haze\n22:00 =B"
  crossed = with_note_set_aside(with_note_set_aside(text, 5, true), 5, true)
  expect line_at(crossed, 5) == "x 2024-03-09 21:40 =A  # haze"
  expect read_logbook(crossed).notes.map(it => it.is_set_aside) == [true, false]
  expect listed(crossed) == listed(text)
  expect with_note_set_aside(crossed, 5, false) == text
}

test "any line that starts with a time is a note or a problem" (rest: Text) {
  logbook = read_logbook("{preamble}2024-03-09\n21:40 {rest.replace("\n", " ")}")
  expect logbook.notes.size + logbook.problems.size == 1
}

// Someone may hope that this sets a whole night aside.
expect lines_refused("{preamble}x 2024-03-09\n21:40 =A") == [5]

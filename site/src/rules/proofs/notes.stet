// Lemmas for notes.stet, on what reading one more line does to the logbook.
part of notes

// The logbook is of the first `count` lines, and has each of them whole.
spec fn accounts_for(logbook: Logbook, lines: [Str], count: Int) -> Bool {
  opaque

  0 <= count <= lines.size
    and skips_no_note(logbook, lines[..count])
    and share_their_lines(logbook.notes)
    and lists_whole_lines(logbook.problems, logbook.notes)
    and every problem in logbook.problems { problem.line <= count }
    and every note in logbook.notes { note.line <= count }
}

proof fn every_line_read(logbook: Logbook, lines: [Str]) {
  require accounts_for(logbook, lines, lines.size)
  claim skips_no_note(logbook, lines)
  claim share_their_lines(logbook.notes) and lists_whole_lines(logbook.problems, logbook.notes)
}

proof fn line_passed(logbook: Logbook, lines: [Str], at: Int) {
  require 0 <= at < lines.size and accounts_for(logbook, lines, at)
  claim has_time(content_of(lines[at])) or accounts_for(logbook, lines, at + 1)
}

proof fn line_listed(before: Logbook, after: Logbook, lines: [Str], at: Int) {
  require 0 <= at < lines.size and accounts_for(before, lines, at)
  require identical(after.notes, before.notes)
  require after.problems.last() is some(last)
    and last.line == at + 1
    and identical(after.problems, before.problems + [last])
  claim accounts_for(after, lines, at + 1)
}

proof fn line_noted(before: Logbook, after: Logbook, found: [Note], lines: [Str], at: Int) {
  require 0 <= at < lines.size and accounts_for(before, lines, at)
  require identical(after.problems, before.problems)
  require identical(after.notes, before.notes + found)
  require every note in found { note.line == at + 1 }
  require share_their_lines(found) and are_all_of(found, content_of(lines[at]))
  claim accounts_for(after, lines, at + 1)

  prove every i in 0..=at {
    identical(
      after.notes.filter(it => it.line == i + 1),
      if i == at { found } else { before.notes.filter(it => it.line == i + 1) },
    )
  } by {
    notes_on_line(before.notes, found, at + 1, i + 1)
  }

  prove share_their_lines(after.notes)
}

proof fn notes_on_line(above: [Note], found: [Note], last: Int, line: Int) {
  require every note in above { note.line < last }
  require every note in found { note.line == last }
  claim identical(
    (above + found).filter(it => it.line == line),
    if line == last { found } else { above.filter(it => it.line == line) },
  )
}

proof fn clocks_kept(above: [Note], found: [Note], lines: [Str], at: Int, observer_at: Int) {
  require keep_their_clocks(above, lines) and at < lines.size
  require observer_at == -1 or (0 <= observer_at <= at and is_observer_line(lines[observer_at]))
  require every note in found { note.line == at + 1 }
  require every note in above {
    1 <= note.line <= at
      and (note.line <= observer_at or every it in found { it.timing.clock == note.timing.clock })
  }

  claim keep_their_clocks(above + found, lines)
}

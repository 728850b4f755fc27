// Reads observers' logs. Each line is a heading, a date, a note or a problem, and none is skipped.
import unicode
import ./clocks { Pass, is_covered, is_the_one_meant }
import ./guesses/heading_words {
  heading_mistyped_as, log_words, name_hides_heading, runs_into_heading,
}
import ./guesses/log_lines { is_about_one_night, is_meant_as_note, may_have_year }
import ./guesses/times { find_time, has_time_inside, is_shaped_as_time }
import ./headings { Context, Habits, Heading }
import ./lines { is_cut_at_number, line_at, split_heading, split_remark, with_line }
import ./mistakes { Problem, mistake }
import ./nights { Keeping, read_date, read_time }
import ./shorthand { Comparison, is_read_as, parts_of, read_comparisons, star_and_estimates }
import ./timing { Timing }

part proofs/notes

// Which line an estimate is on, and how many come before it there.
pub data NoteId { line: Int, place: Int }

// One estimate. Those on one line differ only in their place and their comparison.
pub data Note {
  line: Int,
  place: Int,
  // The line of the last heading above it.
  heading_line: Int,
  observer: Text,
  star: Text,
  // The edition of the variable's chart, or "" if none is named.
  edition: Text,
  timing: Timing,
  comparison: Comparison,
  remark: Text,
  is_set_aside: Bool,
}

pub fn Note.id(self) -> NoteId { NoteId { line: @line, place: @place } }
pub fn Note.is_limit(self) -> Bool { @comparison is :fainter_than(_) }

pub data Logbook { notes: List<Note> = [], problems: List<Problem> = [] }

// The estimates on one line share its observer, variable, edition, time, remark and x.
pub spec fn share_their_lines(notes: [Note]) -> Bool {
  opaque

  every a in notes {
    every b in notes {
      a.line != b.line or identical(a, Note { ..b, place: a.place, comparison: a.comparison })
    }
  }
}

// No line is listed twice, or has notes as well as being listed.
pub spec fn lists_whole_lines(problems: [Problem], notes: [Note]) -> Bool {
  opaque

  problems.all_distinct(it => it.line) and every problem in problems {
    every note in notes { note.line != problem.line }
  }
}

const not_understood = "This isn't a date like 2024-03-09, or a note like 21:40 A 2 V 3 B."
const no_date = "No date that can be read comes before this note."
const no_clock = "Say which clock the observer used, with a line such as “clock Europe/London”."
const no_keeping = "Say how the nights are dated, with “dates evening” or “dates calendar”."
const no_star = "Name the variable, with a line such as “star R Leo” below the observer's."

const run_on_heading = "This note seems to run into a heading. Put that on a line of its own."

pub const old_gmt =
  "Before 1925, astronomers' GMT began at noon. Write UT if the hours count from midnight."

fn timing_of(context: Context, habits: Habits, time: Str, pass: Pass?) -> Timing {
  written = read_time(time) else fail mistake("Write the time on a 24-hour clock, like 21:40.")
  night = context.date else fail mistake(no_date)
  clock = habits.clock else fail mistake(no_clock)
  keeping: Keeping = if night.is_double {
    :evening
  } else {
    habits.keeping else fail mistake(no_keeping)
  }

  Timing(night.date, written, keeping, clock, pass)
}

// There's a note for each part, in the order written.
spec fn are_read_from(notes: [Note], estimates: Str) -> Bool {
  opaque

  notes.size == parts_of(estimates).size and every at, note in notes {
    note.place == at and is_read_as(parts_of(estimates)[at], note.comparison)
  }
}

// The words begin with the time.
fn read_notes(
  context: Context,
  words: [Str],
  line: Int,
  remark: Str,
  is_set_aside: Bool,
) -> List<Note> {
  spec written_pass = Pass.from_name(words.get(1) else "")
  claim if succeeds {
    result.size > 0
      and are_read_from(result, star_and_estimates(words[1..]).1)
      and share_their_lines(result)
  }

  claim if succeeds {
    every note in result {
      note.line == line
        and note.observer == context.observer
        and note.timing.written == read_time(words[0])
        and context.clock() == note.timing.clock
        and note.edition == (context.edition_of(note.observer, note.star) else "")
    }
  }

  // Each is dated by the night above it, and by its own observer's clock and way of dating.
  claim if succeeds {
    every note in result {
      context.date is some(night)
        and context.habits.get(note.observer) is some(habits)
        and habits.clock is some(clock)
        and note.timing.date == night.date
        and note.timing.keeping == (if night.is_double { some(:evening) } else { habits.keeping })
        and (not is_covered(note.timing.wall)
          or is_the_one_meant(clock.zone, note.timing.moment, note.timing.wall, written_pass))
    }
  }

  observer = context.known_observer()
  pass = Pass.from_name(words.get(1) else "")
  timing = timing_of(context, context.habits.get(observer) else Habits {}, words[0], pass)

  (named, estimates) = star_and_estimates(words[1..])
  star = named else context.star else fail mistake(no_star)
  comparisons = read_comparisons(estimates)
  if named is some(name) and name_hides_heading(name) { fail mistake(run_on_heading) }
  edition = context.edition_of(observer, star) else ""
  List.filled_by(comparisons.size, place => Note {
    line,
    place,
    heading_line: context.heading_line,
    observer,
    star,
    edition,
    timing,
    comparison: comparisons[place],
    remark,
    is_set_aside,
  })
}

fn advice(first_word: Str) -> Text {
  meant = heading_mistyped_as(first_word) else return not_understood
  "Did you mean “{meant.name}”? For a remark, begin the line with #."
}

spec fn heading_of(content: Str) -> Heading? { Heading.from_name(split_heading(content).0) }

// A clock may be UT+5:30, and an edition's name may be any one word.
spec fn has_time(content: Str) -> Bool {
  value = split_heading(content).1
  match heading_of(content) {
    none => content.words().list().any(is_shaped_as_time)
    some(:observer | :star | :dates) => has_time_inside(value)
    some(:edition) => has_time_inside(value) and value.has(' ')
    some(:clock) => false
  }
}

// The notes are all the estimates that follow the line's time and any name.
spec fn are_all_of(notes: [Note], content: Str) -> Bool {
  opaque

  words = content.words().list()
  time_at = find_time(words)
  time_at < words.size and are_read_from(notes, star_and_estimates(words[time_at..][1..]).1)
}

// Returns the line's notes, if it has any. A date holds until the next, even on a note's own line.
// A line that can't be read ends whatever it may have been meant to replace.
fn read_line(
  edit context: Context,
  content: Str,
  line: Int,
  remark: Str,
  is_numbered: Bool,
  is_set_aside: Bool,
) -> List<Note> {
  claim if (old context).is_below_note and heading_of(content) != :observer {
    context.is_bound_to((old context).clock())
  }

  claim (old context).unread_line == line
    or context.follows(old context, heading_of(content), split_heading(content).1)
  claim if fails and heading_of(content) == :edition and (old context).unread_line != line {
    context.has_no_new_edition(old context) and context.has_ended_editions(old context)
  }

  claim context.unread_line is none
    or context.unread_line == line
    or context.unread_line == (old context).unread_line
  claim if succeeds {
    every note in result {
      note.observer == (old context).observer
        and note.edition == ((old context).edition_of(note.observer, note.star) else "")
    }
  }

  claim if succeeds {
    (result.size > 0) == has_time(content) and share_their_lines(result)
  }

  claim if succeeds and has_time(content) { are_all_of(result, content) }
  claim if succeeds {
    every note in result {
      note.line == line and context.is_below_note and context.clock() == note.timing.clock
    }
  }

  (first_word, value) = split_heading(content)
  words = content.words().list()
  if Heading.from_name(first_word) is some(heading) {
    if heading.doubt_about(value, is_numbered) is some(reason) {
      context.is_below_note = context.is_below_note or is_meant_as_note(words)
      context.forget_every_heading(line)
      fail mistake(reason)
    }

    context.read_heading(heading, value, line) catch e {
      context.date = none  // It may have been “dates 2024-03-10”.
      fail e
    }

    return []
  }

  context.is_below_note = context.is_below_note or is_meant_as_note(words)
  time_at = find_time(words)
  if time_at > 0 {
    context.date = read_date(words[..time_at].join(" "))
    if context.date is none {
      if not is_about_one_night(content, words) { context.forget_every_heading(line) }
      fail mistake(advice(first_word))
    }
  }

  if time_at == words.size { return [] }
  read_notes(context, words[time_at..], line, remark, is_set_aside) catch e {
    // It may have run into the next night's date.
    if words[time_at..].any(may_have_year) { context.date = none }
    fail e
  }
}

// A note is set aside by an x at the start of its line.
fn without_cross(content: Str) -> Str? {
  (first, some(rest)) = content.trim().cut(' ') else return none
  if first is "x" | "X" { rest } else { none }
}

// For the claims: the line without its remark or its x.
fn content_of(written: Str) -> Text {
  content = split_remark(written).0
  Text(without_cross(content) else content)
}

spec fn is_observer_line(written: Str) -> Bool { heading_of(content_of(written)) == :observer }

// All the notes under one observer line are read with the same clock.
spec fn keep_their_clocks(notes: [Note], lines: [Str]) -> Bool {
  opaque

  every above in notes {
    every below in notes {
      below.line <= above.line
        or above.timing.clock == below.timing.clock
        or any at, written in lines { above.line <= at < below.line and is_observer_line(written) }
    }
  }
}

// Each line with a time in it, even a heading, has a note for every estimate or is listed.
spec fn skips_no_note(logbook: Logbook, lines: [Str]) -> Bool {
  opaque

  every at, written in lines {
    not has_time(content_of(written))
      or are_all_of(logbook.notes.filter(it => it.line == at + 1), content_of(written))
      or logbook.problems.any(it => it.line == at + 1)
  }
}

// What follows the last such heading among the first `count` lines.
spec fn last_heading(lines: [Str], count: Int, heading: Heading) -> Text? {
  if count <= 0 { return none }
  content = content_of(try lines.get(count - 1))
  if heading_of(content) == heading { return split_heading(content).1 }
  last_heading(lines, count - 1, heading)
}

spec fn is_under(lines: [Str], count: Int, observer: Str) -> Bool {
  last_heading(lines, count, :observer) is some(name) and unicode.upper(name) == observer
}

// The name on the last edition line that's under this observer and this star.
spec fn last_edition(lines: [Str], count: Int, observer: Str, star: Str) -> Text? {
  if count <= 0 { return none }
  content = content_of(try lines.get(count - 1))
  is_theirs = is_under(lines, count - 1, observer) and last_heading(lines, count - 1, :star) == star
  if heading_of(content) == :edition and is_theirs { return split_heading(content).1 }
  last_edition(lines, count - 1, observer, star)
}

// If the note has an edition, it's the last that its own observer stated for its variable.
spec fn has_its_own_edition(note: Note, lines: [Str]) -> Bool {
  is_under(lines, note.line - 1, note.observer)
    and (note.edition.is_empty()
      or last_edition(lines, note.line - 1, note.observer, note.star) == note.edition)
}

pub fn read_logbook(text: Str) -> Logbook {
  spec lines = text.split('\n').list()
  claim keep_their_clocks(result.notes, lines)
  claim skips_no_note(result, lines)
  claim share_their_lines(result.notes) and lists_whole_lines(result.problems, result.notes)
  claim every note in result.notes { not note.timing.is_old_gmt() }
  claim every note in result.notes { has_its_own_edition(note, lines) }

  var logbook = Logbook {}, context = Context {}
  spec var observer_at = -1  // The index of the last observer line.
  for index, written in text.split('\n').list() {
    invariant keep_their_clocks(logbook.notes, lines) and accounts_for(logbook, lines, index)
    invariant observer_at == -1
      or (0 <= observer_at < index and is_observer_line(lines[observer_at]))
    invariant every note in logbook.notes {
      1 <= note.line <= index
        and (note.line <= observer_at or context.is_bound_to(note.timing.clock))
    }

    invariant every note in logbook.notes { has_its_own_edition(note, lines) }
    invariant (context.unread_line else 0) <= index
    invariant if context.observer is some(name) { is_under(lines, index, name) }
    invariant context.star is none or context.star == last_heading(lines, index, :star)
    invariant every observer: Text {
      every star: Text {
        context.edition_of(observer, star) is none
          or context.edition_of(observer, star) == last_edition(lines, index, observer, star)
      }
    }

    spec observer_at = if is_observer_line(written) { index } else { observer_at }
    spec before = logbook
    proof line_passed(logbook, lines, index)
    (content, remark) = split_remark(written)
    if content.is_empty() { continue }
    crossed = without_cross(content)
    prove content_of(written) == (crossed else content)
    found = read_line(
      edit context,
      crossed else content,
      index + 1,
      remark,
      is_cut_at_number(written),
      crossed is not none,
    ) catch e {
      if runs_into_heading(crossed else content, log_words) {
        context.forget_every_heading(index + 1)
      }

      logbook.problems.push(Problem { line: index + 1, message: e.message })
      proof line_listed(before, logbook, lines, index)
      continue
    }

    if found.any(note => note.timing.is_old_gmt()) {
      // The line itself was read, so it costs nothing below it.
      logbook.problems.push(Problem { line: index + 1, message: old_gmt })
      proof line_listed(before, logbook, lines, index)
    } else if not found.is_empty() {
      proof clocks_kept(logbook.notes, found, lines, index, observer_at)
      logbook.notes.extend(found)
      proof line_noted(before, logbook, found, lines, index)
    } else if crossed is not none {
      logbook.problems.push(Problem {
        line: index + 1,
        message: "An x only sets aside the note on its own line.",
      })

      proof line_listed(before, logbook, lines, index)
    }
  }

  proof every_line_read(logbook, lines)
  logbook
}

pub fn with_note_set_aside(text: Str, line: Int, is_set_aside: Bool) -> Text {
  (content, remark) = split_remark(line_at(text, line))
  var rewritten = Text(without_cross(content) else content)
  if is_set_aside { rewritten = "x {rewritten}" }
  if not remark.is_empty() { rewritten.add("  # {remark}") }
  with_line(text, line, rewritten)
}

// Reads observers' logs. Each line is a heading, a date, a note or a problem, and none is skipped.
import unicode
import ./clocks { Pass, is_covered, is_the_one_meant }
import ./costs { Fault, cost_of, pay }
import ./guesses/heading_words { heading_mistyped_as, name_hides_heading }
import ./guesses/log_lines { is_meant_as_note }
import ./guesses/times { find_time, has_time_inside, is_shaped_as_time }
import ./headings { Context, Habits, Heading }
import ./lines { is_cut_at_number, line_at, split_heading, split_remark, with_line }
import ./mistakes { Problem, mistake }
import ./nights { Keeping, read_date, read_time }
import ./shorthand { Comparison, is_read_as, parts_of, read_comparisons, star_and_estimates }
import ./timing { Timing }

part proofs/notes

// Which line an estimate is on, and how many come before it there.
pub data NoteId { line: Int, place: Int }

// One estimate. Those on one line differ only in their place and their comparison.
pub data Note {
  line: Int,
  place: Int,
  // The line of the last heading above it.
  heading_line: Int,
  observer: Text,
  star: Text,
  // The edition of the variable's chart, or "" if none is named.
  edition: Text,
  timing: Timing,
  comparison: Comparison,
  remark: Text,
  is_set_aside: Bool,
}

pub fn Note.id(self) -> NoteId { NoteId { line: @line, place: @place } }
pub fn Note.is_limit(self) -> Bool { @comparison is :fainter_than(_) }

pub data Logbook { notes: List<Note> = [], problems: List<Problem> = [] }

// The estimates on one line share its observer, variable, edition, time, remark and x.
pub spec fn share_their_lines(notes: [Note]) -> Bool {
  opaque

  every a in notes {
    every b in notes {
      a.line != b.line or identical(a, Note { ..b, place: a.place, comparison: a.comparison })
    }
  }
}

// No line is listed twice, or has notes as well as being listed.
pub spec fn lists_whole_lines(problems: [Problem], notes: [Note]) -> Bool {
  opaque

  problems.all_distinct(it => it.line) and every problem in problems {
    every note in notes { note.line != problem.line }
  }
}

// A line that isn't blank. Its content is what's left without its remark or its x.
data Line { number: Int, content: Str, remark: Str, is_cut_at_number: Bool, is_set_aside: Bool }

data Refusal { fault: Fault, message: Text }

const not_understood = "This isn't a date like 2024-03-09, or a note like 21:40 A 2 V 3 B."
const no_date = "No date that can be read comes before this note."
const no_clock = "Say which clock the observer used, with a line such as “clock Europe/London”."
const no_keeping = "Say how the nights are dated, with “dates evening” or “dates calendar”."
const no_star = "Name the variable, with a line such as “star R Leo” below the observer's."

const run_on_heading = "This note seems to run into a heading. Put that on a line of its own."

const stray_cross = "An x only sets aside the note on its own line."

pub const old_gmt =
  "Before 1925, astronomers' GMT began at noon. Write UT if the hours count from midnight."

fn timing_of(context: Context, habits: Habits, time: Str, pass: Pass?) -> Timing {
  written = read_time(time) else fail mistake("Write the time on a 24-hour clock, like 21:40.")
  night = context.date else fail mistake(no_date)
  clock = habits.clock else fail mistake(no_clock)
  keeping: Keeping = if night.is_double {
    :evening
  } else {
    habits.keeping else fail mistake(no_keeping)
  }

  Timing(night.date, written, keeping, clock, pass)
}

// There's a note for each part, in the order written.
spec fn are_read_from(notes: [Note], estimates: Str) -> Bool {
  opaque

  notes.size == parts_of(estimates).size and every at, note in notes {
    note.place == at and is_read_as(parts_of(estimates)[at], note.comparison)
  }
}

// The words begin with the time.
fn read_notes(context: Context, words: [Str], line: Line) -> List<Note> {
  spec written_pass = Pass.from_name(words.get(1) else "")
  claim if succeeds {
    result.size > 0
      and are_read_from(result, star_and_estimates(words[1..]).1)
      and share_their_lines(result)
  }

  claim if succeeds {
    every note in result {
      note.line == line.number
        and note.observer == context.observer
        and note.timing.written == read_time(words[0])
        and context.clock() == note.timing.clock
        and note.edition == (context.edition_of(note.observer, note.star) else "")
    }
  }

  // Each is dated by the night above it, and by its own observer's clock and way of dating.
  claim if succeeds {
    every note in result {
      context.date is some(night)
        and context.habits.get(note.observer) is some(habits)
        and habits.clock is some(clock)
        and note.timing.date == night.date
        and note.timing.keeping == (if night.is_double { some(:evening) } else { habits.keeping })
        and (not is_covered(note.timing.wall)
          or is_the_one_meant(clock.zone, note.timing.moment, note.timing.wall, written_pass))
    }
  }

  observer = context.known_observer()
  pass = Pass.from_name(words.get(1) else "")
  timing = timing_of(context, context.habits.get(observer) else Habits {}, words[0], pass)

  (named, estimates) = star_and_estimates(words[1..])
  star = named else context.star else fail mistake(no_star)
  comparisons = read_comparisons(estimates)
  if named is some(name) and name_hides_heading(name) { fail mistake(run_on_heading) }
  edition = context.edition_of(observer, star) else ""
  List.filled_by(comparisons.size, place => Note {
    line: line.number,
    place,
    heading_line: context.heading_line,
    observer,
    star,
    edition,
    timing,
    comparison: comparisons[place],
    remark: line.remark,
    is_set_aside: line.is_set_aside,
  })
}

fn advice(first_word: Str) -> Text {
  meant = heading_mistyped_as(first_word) else return not_understood
  "Did you mean “{meant.name}”? For a remark, begin the line with #."
}

spec fn heading_of(content: Str) -> Heading? { Heading.from_name(split_heading(content).0) }

// A clock may be UT+5:30, and an edition's name may be any one word.
spec fn has_time(content: Str) -> Bool {
  value = split_heading(content).1
  match heading_of(content) {
    none => content.words().list().any(is_shaped_as_time)
    some(:observer | :star | :dates) => has_time_inside(value)
    some(:edition) => has_time_inside(value) and value.has(' ')
    some(:clock) => false
  }
}

// The notes are all the estimates that follow the line's time and any name.
spec fn are_all_of(notes: [Note], content: Str) -> Bool {
  opaque

  words = content.words().list()
  time_at = find_time(words)
  time_at < words.size and are_read_from(notes, star_and_estimates(words[time_at..][1..]).1)
}

// Returns the line's notes, if it has any. A date holds until the next, even on a note's own line.
fn read_line(edit context: Context, line: Line) -> List<Note> {
  (first_word, value) = split_heading(line.content)
  heading = Heading.from_name(first_word)
  doubt = heading?.doubt_about(value, line.is_cut_at_number)
  if heading is some(it) and doubt is none {
    context.read_heading(it, value, line.number) catch e {
      fail Refusal { fault: :bad_heading(it), message: e.message }
    }

    return []
  }

  // Any other line may be a note, even a name that one has run into.
  words = line.content.words().list()
  context.is_below_note = context.is_below_note or is_meant_as_note(words)
  if doubt is some(message) { fail Refusal { fault: :doubtful_name, message } }

  time_at = find_time(words)
  if time_at > 0 {
    context.date = read_date(words[..time_at].join(" "))
      else fail Refusal { fault: :not_understood, message: advice(first_word) }
  }

  if time_at == words.size { return [] }
  read_notes(context, words[time_at..], line) catch e {
    fail Refusal { fault: :bad_note, message: e.message }
  }
}

// All that one line does to the context, with its cost if it can't be read.
fn read_or_pay(edit context: Context, line: Line) -> List<Note> {
  spec content = line.content
  claim if (old context).is_below_note and heading_of(content) != :observer {
    context.is_bound_to((old context).clock())
  }

  claim context.follows(old context, heading_of(content), split_heading(content).1)
  claim context.has_spared_others(old context)
  claim if fails and heading_of(content) == :edition {
    context.has_no_new_edition(old context) and context.has_ended_editions(old context)
  }

  claim context.unread_line is none
    or context.unread_line == line.number
    or context.unread_line == (old context).unread_line
  claim if succeeds {
    every note in result {
      note.observer == (old context).observer
        and note.edition == ((old context).edition_of(note.observer, note.star) else "")
    }
  }

  claim if succeeds {
    (result.size > 0) == has_time(content) and share_their_lines(result)
  }

  claim if succeeds and has_time(content) { are_all_of(result, content) }
  claim if succeeds {
    every note in result {
      note.line == line.number and context.is_below_note and context.clock() == note.timing.clock
    }
  }

  read_line(edit context, line) catch e {
    pay(edit context, cost_of(e.fault, line.content, line.number, context), line.number)
    fail mistake(e.message)
  }
}

// A note is set aside by an x at the start of its line.
fn without_cross(content: Str) -> Str? {
  (first, some(rest)) = content.trim().cut(' ') else return none
  if first is "x" | "X" { rest } else { none }
}

// For the claims: the line without its remark or its x.
fn content_of(written: Str) -> Text {
  content = split_remark(written).0
  Text(without_cross(content) else content)
}

spec fn is_observer_line(written: Str) -> Bool { heading_of(content_of(written)) == :observer }

// All the notes under one observer line are read with the same clock.
spec fn keep_their_clocks(notes: [Note], lines: [Str]) -> Bool {
  opaque

  every above in notes {
    every below in notes {
      below.line <= above.line
        or above.timing.clock == below.timing.clock
        or any at, written in lines { above.line <= at < below.line and is_observer_line(written) }
    }
  }
}

// Each line with a time in it, even a heading, has a note for every estimate or is listed.
spec fn skips_no_note(logbook: Logbook, lines: [Str]) -> Bool {
  opaque

  every at, written in lines {
    not has_time(content_of(written))
      or are_all_of(logbook.notes.filter(it => it.line == at + 1), content_of(written))
      or logbook.problems.any(it => it.line == at + 1)
  }
}

// What follows the last such heading among the first `count` lines.
spec fn last_heading(lines: [Str], count: Int, heading: Heading) -> Text? {
  if count <= 0 { return none }
  content = content_of(try lines.get(count - 1))
  if heading_of(content) == heading { return split_heading(content).1 }
  last_heading(lines, count - 1, heading)
}

spec fn is_under(lines: [Str], count: Int, observer: Str) -> Bool {
  last_heading(lines, count, :observer) is some(name) and unicode.upper(name) == observer
}

// The name on the last edition line that's under this observer and this star.
spec fn last_edition(lines: [Str], count: Int, observer: Str, star: Str) -> Text? {
  if count <= 0 { return none }
  content = content_of(try lines.get(count - 1))
  is_theirs = is_under(lines, count - 1, observer) and last_heading(lines, count - 1, :star) == star
  if heading_of(content) == :edition and is_theirs { return split_heading(content).1 }
  last_edition(lines, count - 1, observer, star)
}

// If the note has an edition, it's the last that its own observer stated for its variable.
spec fn has_its_own_edition(note: Note, lines: [Str]) -> Bool {
  is_under(lines, note.line - 1, note.observer)
    and (note.edition.is_empty()
      or last_edition(lines, note.line - 1, note.observer, note.star) == note.edition)
}

pub fn read_logbook(text: Str) -> Logbook {
  spec lines = text.split('\n').list()
  claim keep_their_clocks(result.notes, lines)
  claim skips_no_note(result, lines)
  claim share_their_lines(result.notes) and lists_whole_lines(result.problems, result.notes)
  claim every note in result.notes { not note.timing.is_old_gmt() }
  claim every note in result.notes { has_its_own_edition(note, lines) }

  var logbook = Logbook {}, context = Context {}
  spec var observer_at = -1  // The index of the last observer line.
  for index, written in text.split('\n').list() {
    invariant keep_their_clocks(logbook.notes, lines) and accounts_for(logbook, lines, index)
    invariant observer_at == -1
      or (0 <= observer_at < index and is_observer_line(lines[observer_at]))
    invariant every note in logbook.notes {
      1 <= note.line <= index
        and (note.line <= observer_at or context.is_bound_to(note.timing.clock))
    }

    invariant every note in logbook.notes { has_its_own_edition(note, lines) }
    invariant if context.observer is some(name) { is_under(lines, index, name) }
    invariant context.star is none or context.star == last_heading(lines, index, :star)
    invariant every observer: Text {
      every star: Text {
        context.edition_of(observer, star) is none
          or context.edition_of(observer, star) == last_edition(lines, index, observer, star)
      }
    }

    spec observer_at = if is_observer_line(written) { index } else { observer_at }
    spec before = logbook
    proof line_passed(logbook, lines, index)
    (content, remark) = split_remark(written)
    if content.is_empty() { continue }
    crossed = without_cross(content)
    line = Line {
      number: index + 1,
      content: crossed else content,
      remark,
      is_cut_at_number: is_cut_at_number(written),
      is_set_aside: crossed is not none,
    }

    prove content_of(written) == line.content
    found = read_or_pay(edit context, line) catch e {
      logbook.problems.push(Problem { line: line.number, message: e.message })
      proof line_listed(before, logbook, lines, index)
      continue
    }

    // The line was read, so even if it's listed here it costs nothing below it.
    if found.any(note => note.timing.is_old_gmt()) {
      logbook.problems.push(Problem { line: line.number, message: old_gmt })
      proof line_listed(before, logbook, lines, index)
    } else if not found.is_empty() {
      proof clocks_kept(logbook.notes, found, lines, index, observer_at)
      logbook.notes.extend(found)
      proof line_noted(before, logbook, found, lines, index)
    } else if line.is_set_aside {
      logbook.problems.push(Problem { line: line.number, message: stray_cross })
      proof line_listed(before, logbook, lines, index)
    }
  }

  proof every_line_read(logbook, lines)
  logbook
}

pub fn with_note_set_aside(text: Str, line: Int, is_set_aside: Bool) -> Text {
  (content, remark) = split_remark(line_at(text, line))
  var rewritten = Text(without_cross(content) else content)
  if is_set_aside { rewritten = "x {rewritten}" }
  if not remark.is_empty() { rewritten.add("  # {remark}") }
  with_line(text, line, rewritten)
}

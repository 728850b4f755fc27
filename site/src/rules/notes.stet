// Reads observers' logs. Each line is a heading, a date, a note or a problem, and none is skipped.
import zone { LocalTime }
import ./clocks { Pass, moment_of }
import ./headings { Context, Habits, Heading, no_observer }
import ./lines { line_at, split_heading, split_remark, with_line }
import ./mistakes { Problem, mistake }
import ./nights { Keeping, LogDate, WrittenTime, read_date, read_time, wall_time }
import ./shorthand { Comparison, read_comparison }

// Each step from the time that was written to the moment that it means, for the page to show.
pub data Timing {
  date: LogDate,
  written: WrittenTime,
  keeping: Keeping,
  clock: Text,
  wall: LocalTime,
  moment: Moment,
}

pub data Note {
  key line: Int,
  observer: Text,
  star: Text,
  timing: Timing,
  comparison: Comparison,
  remark: Text = "",
  is_set_aside: Bool = false,
}

pub fn Note.is_limit(self) -> Bool { @comparison is :fainter_than(_) }

pub data Logbook { notes: List<Note> = [], problems: List<Problem> = [] }

const not_understood = "This isn't a date like 2024-03-09, or a note like 21:40 A 2 V 3 B."
const no_date = "No date that can be read comes before this note."
const no_clock = "Say which clock the observer used, with a line such as “clock Europe/London”."
const no_keeping = "Say how the nights are dated, with “dates evening” or “dates calendar”."
const no_star = "Name the variable, with a line such as “star R Leo” below the observer's."

fn timing_of(context: Context, habits: Habits, time: Str, pass: Pass?) -> Timing {
  written = read_time(time) else fail mistake("Write the time on a 24-hour clock, like 21:40.")
  night = context.date else fail mistake(no_date)
  clock = habits.clock else fail mistake(no_clock)
  keeping: Keeping = if night.is_double {
    :evening
  } else {
    habits.keeping else fail mistake(no_keeping)
  }

  wall = wall_time(night.date, written, keeping)
  moment = moment_of(wall, clock.zone, pass)
  Timing { date: night.date, written, keeping, clock: clock.name, wall, moment }
}

// The words are a time, perhaps "first" or "second", perhaps "R Leo:", and then the estimate.
fn read_note(context: Context, words: [Str], line: Int) -> Note {
  observer = context.observer else fail mistake(no_observer)
  pass = Pass.from_name(words.get(1) else "")
  timing = timing_of(context, context.habits.get(observer) else Habits {}, words[0], pass)

  rest = words[if pass is none { 1 } else { 2 }..].join(" ")
  (before_colon, after_colon) = rest.cut(':')
  star = if after_colon is none {
    context.star else fail mistake(no_star)
  } else {
    Text(before_colon.trim())
  }

  Note { line, observer, star, timing, comparison: read_comparison(after_colon else rest) }
}

// Returns the line's note, if it has one. A date holds until the next, even on a note's own line.
fn read_line(edit context: Context, content: Str, line: Int) -> Note? {
  (first_word, value) = split_heading(content)
  if Heading.from_name(first_word) is some(heading) {
    context.read_heading(heading, value)
    return none
  }

  if Heading.all.first_where(it => it.resembles(first_word)) is some(meant) {
    context.forget(meant)
    fail mistake("Did you mean “{meant.name}”? For a remark, begin the line with #.")
  }

  words = content.words().list()
  time_at = words.find_where(word => word[0].is_digit() and word.has(':')) else words.size
  if time_at > 0 {
    // This line may be a mistyped date, so the notes below it mustn't keep the night before.
    context.date = read_date(words[..time_at].join(" "))
    if context.date is none { fail mistake(not_understood) }
  }

  if time_at == words.size { none } else { read_note(context, words[time_at..], line) }
}

// A note is set aside by an x at the start of its line.
fn without_cross(content: Str) -> Str? {
  (first, some(rest)) = content.trim().cut(' ') else return none
  if first is "x" | "X" { rest } else { none }
}

pub fn read_logbook(text: Str) -> Logbook {
  var logbook = Logbook {}, context = Context {}
  for index, written in text.split('\n').list() {
    (content, remark) = split_remark(written)
    if content.is_empty() { continue }
    crossed = without_cross(content)
    found = read_line(edit context, crossed else content, index + 1) catch e {
      logbook.problems.push(Problem { line: index + 1, message: e.message })
      continue
    }

    if found is some(note) {
      logbook.notes.push(Note { ..note, remark, is_set_aside: crossed is not none })
    } else if crossed is not none {
      logbook.problems.push(Problem {
        line: index + 1,
        message: "An x only sets aside the note on its own line.",
      })
    }
  }

  logbook
}

pub fn with_note_set_aside(text: Str, line: Int, is_set_aside: Bool) -> Text {
  (content, remark) = split_remark(line_at(text, line))
  var rewritten = Text(without_cross(content) else content)
  if is_set_aside { rewritten = "x {rewritten}" }
  if not remark.is_empty() { rewritten.add("  # {remark}") }
  with_line(text, line, rewritten)
}

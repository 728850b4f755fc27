// The lines of a log that say whose notes follow, of which star, on which edition of its chart, and
// how their times are kept. Nothing has a default, since a wrong guess would move a note.
import unicode
import zone { Zone }
import ./clocks { read_clock }
import ./guesses/times { has_time_inside }
import ./lines { is_one_word }
import ./mistakes { below_unread_line, mistake, no_edition_name, number_or_remark }
import ./nights { Keeping, WrittenDate }

pub type Heading = observer | clock | dates | star | edition

pub data LogClock { name: Text, zone: Zone }

// These are remembered for each observer, so one never inherits another's.
pub data Habits {
  clock: LogClock? = none,
  keeping: Keeping? = none,
  // The edition that they last stated for each variable.
  editions: Map<Text, Text> = Map(),
}

// What the lines so far have said.
pub data Context {
  observer: Text? = none,
  habits: Map<Text, Habits> = Map(),
  star: Text? = none,
  date: WrittenDate? = none,
  // The last line that couldn't be read, and that may have been any heading.
  unread_line: Int? = none,
  heading_line: Int = 0,
  // Whether a note, usable or not, has come since the last observer line.
  is_below_note: Bool = false,
}

const no_observer = "Say whose notes these are, with a line such as “observer ABC” above them."

const no_variable = "Put a line such as “star R Leo” above this, to say whose chart it is."

const late_habit = "Put an “observer” line above this, even if it's the same observer, "
  + "since the notes before it may be someone else's."

pub const own_line = "Put a note on its own line, and a remark after #."

// The name of the clock that a note would be read with.
pub spec fn Context.clock(self) -> Text? { (try (try @habits.get(try @observer)).clock).name }

// Until the next observer line, a note is read with this clock or not at all.
pub spec fn Context.is_bound_to(self, clock: Text?) -> Bool {
  @is_below_note and (@clock() is none or @clock() == clock)
}

pub fn Context.edition_of(self, observer: Str, star: Str) -> Text? {
  Text(try (try @habits.get(observer)).editions.get(star))
}

// Headings may have been forgotten since, but none has been changed.
pub spec fn Context.says_no_more_than(self, before: Context) -> Bool {
  (@observer is none or @observer == before.observer)
    and (@star is none or @star == before.star)
    and @has_no_new_edition(before)
}

pub spec fn Context.has_no_new_edition(self, before: Context) -> Bool {
  every observer: Text {
    every star: Text {
      @edition_of(observer, star) is none
        or @edition_of(observer, star) == before.edition_of(observer, star)
    }
  }
}

// What's left of the editions is known to be someone else's.
pub spec fn Context.has_ended_editions(self, before: Context) -> Bool {
  every observer: Text {
    every star: Text {
      @edition_of(observer, star) is none or (before.observer is some(ended) and ended != observer)
    }
  }
}

// What one line can do to the observer, the star and the editions.
pub spec fn Context.follows(self, before: Context, heading: Heading?, value: Str) -> Bool {
  (@observer is none
      or @observer
        == if heading == :observer { some(unicode.upper(value)) } else { before.observer })
    and (@star is none or (if heading == :star { @star == value } else { @star == before.star }))
    and if heading != :edition {
      @has_no_new_edition(before)
    } else {
      @has_stated(before, value) or (@has_no_new_edition(before) and @has_ended_editions(before))
    }
}

// The edition is now the one for the observer and the star above, and nobody else's has changed.
pub spec fn Context.has_stated(self, before: Context, edition: Str) -> Bool {
  before.observer is not none and before.star is not none and every observer: Text {
    every star: Text {
      now = @edition_of(observer, star)
      if before.observer == observer and before.star == star {
        now == edition
      } else {
        now == before.edition_of(observer, star)
      }
    }
  }
}

pub fn Context.known_observer(self) -> Text {
  if @observer is some(name) { return name }
  fail if @unread_line is some(line) { below_unread_line(line) } else { mistake(no_observer) }
}

// Almost any text could be a name, so this says if a note seems to have run into one, or a # to
// have cut it short.
pub fn Heading.doubt_about(self, name: Str, is_numbered: Bool) -> Text? {
  match self {
    :observer if name.has(':') => "An observer's name can't have a colon in it. {own_line}"
    :star if has_time_inside(name) => "A variable's name can't have a time in it. {own_line}"
    :star if is_numbered => number_or_remark
    else => none
  }
}

// After a heading that can't be read, the notes must not go on using the one before it. A clock, a
// way of dating or an edition with no known observer above it could be anyone's.
fn Context.forget(edit self, heading: Heading) {
  match heading {
    :observer => self = Context {
      habits: replace(edit @habits, Map()),
      is_below_note: @is_below_note,
    }
    :star => @star = none
    :clock | :dates | :edition => for name, edit habits in @habits {
      if @observer is some(current) and name != current { continue }
      match heading {
        :clock => habits.clock = none
        :dates => habits.keeping = none
        else => habits.editions = Map()
      }
    }
  }
}

// Nothing tells a mistyped heading from a stray remark, or says which heading it was meant to be.
pub fn Context.forget_every_heading(edit self, unread_line: Int) {
  claim @observer is none and @is_below_note == old @is_below_note
  claim @says_no_more_than(old self) and @star is none and @unread_line == unread_line
  claim old @unread_line == unread_line or @has_ended_editions(old self)

  // Another observer loses nothing, however often the line is found to end the log.
  claim every name, habits in old @habits {
    if old @unread_line == unread_line or (old @observer is some(ended) and ended != name) {
      identical(@habits.get(name), some(habits))
    }
  }

  // A line may end a log for two reasons, and it's still only that observer's.
  if @unread_line != unread_line {
    for heading in [Heading.edition, :clock, :dates] { @forget(heading) }
  }

  for heading in [Heading.star, :observer] { @forget(heading) }
  @unread_line = unread_line
}

// Ends the log. If an earlier line has done so, that's still the one to mend.
fn Context.refuse(edit self, line: Int) {
  first = @unread_line else line
  @forget_every_heading(line)
  @unread_line = first
}

fn Context.read_edition(edit self, name: Str, line: Int) {
  observer = @known_observer()
  star = @star else fail mistake(no_variable)
  if not is_one_word(name) { fail mistake(no_edition_name) }
  @habits.get_or_insert(observer, Habits {}).editions[star] = name
  @heading_line = line
}

pub fn Context.read_heading(edit self, heading: Heading, value: Str, line: Int) {
  claim if old @is_below_note and heading != :observer { @is_bound_to(old @clock()) }
  claim old @unread_line == line or @follows(old self, heading, value)
  claim if fails and heading == :edition and old @unread_line != line {
    @has_no_new_edition(old self) and @has_ended_editions(old self)
  }

  claim @unread_line is none or @unread_line == line or @unread_line == old @unread_line

  // This may be the start of another log, whose observer line was lost in a remark.
  if heading is :clock | :dates and @is_below_note {
    @refuse(line)
    fail mistake(late_habit)
  }

  if heading == :edition {
    @read_edition(value, line) catch e {
      @refuse(line)
      fail e
    }

    return
  }

  @forget(heading)
  @heading_line = line
  if heading == :observer { @is_below_note = false }
  if value.is_empty() { fail mistake("Something has to follow “{heading.name}”.") }
  if heading == :observer {
    @observer = unicode.upper(value)
    return
  }

  edit habits = @habits.get_or_insert(@known_observer(), Habits {})
  match heading {
    :clock => habits.clock = clock_named(value)
    :dates => habits.keeping = keeping_named(value)
    else => @star = value
  }
}

fn clock_named(name: Str) -> LogClock {
  found = read_clock(name)
    else fail mistake("Write the clock as UT, UT+1, UT-5 or a place such as Europe/London.")
  LogClock { name, zone: found }
}

fn keeping_named(name: Str) -> Keeping {
  Keeping.from_name(name.lower_ascii())
    else fail mistake("Write “dates evening” or “dates calendar”.")
}

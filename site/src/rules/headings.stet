// The lines of a log that say whose notes follow, of which star, on which edition of its chart, and
// how their times are kept. Nothing has a default, since a wrong guess would move a note.
import unicode
import zone { Zone }
import ./clocks { read_clock }
import ./guesses/times { has_time_inside }
import ./lines { is_one_word }
import ./mistakes { below_unread_line, mistake, no_edition_name, number_or_remark }
import ./nights { Keeping, WrittenDate }

pub type Heading = observer | clock | dates | star | edition

pub data LogClock { name: Text, zone: Zone }

// These are remembered for each observer, so one never inherits another's.
pub data Habits {
  clock: LogClock? = none,
  keeping: Keeping? = none,
  // The edition that they last stated for each variable.
  editions: Map<Text, Text> = Map(),
}

// What the lines so far have said.
pub data Context {
  observer: Text? = none,
  habits: Map<Text, Habits> = Map(),
  star: Text? = none,
  date: WrittenDate? = none,
  // The line that ended the log, which the notes below it wait for.
  unread_line: Int? = none,
  heading_line: Int = 0,
  // Whether a note, usable or not, has come since the last observer line.
  is_below_note: Bool = false,
}

const no_observer = "Say whose notes these are, with a line such as “observer ABC” above them."

const no_variable = "Put a line such as “star R Leo” above this, to say whose chart it is."

const late_habit = "Put an “observer” line above this, even if it's the same observer, "
  + "since the notes before it may be someone else's."

pub const own_line = "Put a note on its own line, and a remark after #."

// The name of the clock that a note would be read with.
pub spec fn Context.clock(self) -> Text? { (try (try @habits.get(try @observer)).clock).name }

// Until the next observer line, a note is read with this clock or not at all.
pub spec fn Context.is_bound_to(self, clock: Text?) -> Bool {
  @is_below_note and (@clock() is none or @clock() == clock)
}

pub fn Context.edition_of(self, observer: Str, star: Str) -> Text? {
  Text(try (try @habits.get(observer)).editions.get(star))
}

// Headings may have been forgotten since, but none has been changed.
pub spec fn Context.says_no_more_than(self, before: Context) -> Bool {
  (@observer is none or @observer == before.observer)
    and (@star is none or @star == before.star)
    and @has_no_new_edition(before)
}

pub spec fn Context.has_no_new_edition(self, before: Context) -> Bool {
  every observer: Text {
    every star: Text {
      @edition_of(observer, star) is none
        or @edition_of(observer, star) == before.edition_of(observer, star)
    }
  }
}

// What's left of the editions is known to be someone else's.
pub spec fn Context.has_ended_editions(self, before: Context) -> Bool {
  every observer: Text {
    every star: Text {
      @edition_of(observer, star) is none or (before.observer is some(ended) and ended != observer)
    }
  }
}

// If an observer was known, nobody else has lost a clock, a way of dating or an edition.
pub spec fn Context.has_spared_others(self, before: Context) -> Bool {
  every name, habits in before.habits {
    if before.observer is some(own) and own != name { identical(@habits.get(name), some(habits)) }
  }
}

// What one line can do to the observer, the star and the editions.
pub spec fn Context.follows(self, before: Context, heading: Heading?, value: Str) -> Bool {
  (@observer is none
      or @observer
        == if heading == :observer { some(unicode.upper(value)) } else { before.observer })
    and (@star is none or (if heading == :star { @star == value } else { @star == before.star }))
    and if heading != :edition {
      @has_no_new_edition(before)
    } else {
      @has_stated(before, value) or (@has_no_new_edition(before) and @has_ended_editions(before))
    }
}

// The edition is now the one for the observer and the star above, and nobody else's has changed.
pub spec fn Context.has_stated(self, before: Context, edition: Str) -> Bool {
  before.observer is not none and before.star is not none and every observer: Text {
    every star: Text {
      now = @edition_of(observer, star)
      if before.observer == observer and before.star == star {
        now == edition
      } else {
        now == before.edition_of(observer, star)
      }
    }
  }
}

pub fn Context.known_observer(self) -> Text {
  if @observer is some(name) { return name }
  fail if @unread_line is some(line) { below_unread_line(line) } else { mistake(no_observer) }
}

// Almost any text could be a name, so this says if a note seems to have run into one, or a # to
// have cut it short.
pub fn Heading.doubt_about(self, name: Str, is_numbered: Bool) -> Text? {
  match self {
    :observer if name.has(':') => "An observer's name can't have a colon in it. {own_line}"
    :star if has_time_inside(name) => "A variable's name can't have a time in it. {own_line}"
    :star if is_numbered => number_or_remark
    else => none
  }
}

// A clock or dates line below a note may begin another log, whose observer line was lost in a
// remark.
pub fn Context.is_too_late_for(self, heading: Heading) -> Bool {
  heading is :clock | :dates and @is_below_note
}

// Only the observers' habits outlast a log.
pub fn Context.begin_log(edit self, observer: Text?) {
  self = Context { observer, habits: replace(edit @habits, Map()) }
}

fn Context.habits_of(edit self, observer: Str) -> edit Habits {
  @habits.get_or_insert(observer, Habits {})
}

// A heading that's refused changes nothing here. costs.stet says what it then costs.
pub fn Context.read_heading(edit self, heading: Heading, value: Str, line: Int) {
  claim if old @is_below_note and heading != :observer { @is_bound_to(old @clock()) }
  claim if fails { identical(self, old self) } else { @follows(old self, heading, value) }
  claim @unread_line is none or @unread_line == old @unread_line

  if @is_too_late_for(heading) { fail mistake(late_habit) }
  if value.is_empty() and heading != :edition {
    fail mistake("Something has to follow “{heading.name}”.")
  }

  if heading == :observer {
    @begin_log(unicode.upper(value))
  } else {
    @read_for(@known_observer(), heading, value)
  }

  @heading_line = line
}

// The headings that belong to the observer above them.
fn Context.read_for(edit self, observer: Str, heading: Heading, value: Str) {
  match heading {
    :clock => {
      clock = clock_named(value)
      @habits_of(observer).clock = clock
    }
    :dates => {
      keeping = keeping_named(value)
      @habits_of(observer).keeping = keeping
    }
    :edition => {
      star = @star else fail mistake(no_variable)
      if not is_one_word(value) { fail mistake(no_edition_name) }
      @habits_of(observer).editions[star] = value
    }
    else => @star = value
  }
}

fn clock_named(name: Str) -> LogClock {
  found = read_clock(name)
    else fail mistake("Write the clock as UT, UT+1, UT-5 or a place such as Europe/London.")
  LogClock { name, zone: found }
}

fn keeping_named(name: Str) -> Keeping {
  Keeping.from_name(name.lower_ascii())
    else fail mistake("Write “dates evening” or “dates calendar”.")
}

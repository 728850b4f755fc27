// The lines of a log that say whose notes follow, of which star, and how their times are kept.
// Nothing has a default, since a wrong guess would move a note by hours or by a day.
import zone { Zone }
import ./clocks { read_clock }
import ./mistakes { mistake }
import ./nights { Keeping, WrittenDate }

pub type Heading = observer | clock | dates | star

pub data LogClock { name: Text, zone: Zone }

// These are remembered for each observer, so one never inherits another's.
pub data Habits { clock: LogClock? = none, keeping: Keeping? = none }

// What the lines so far have said.
pub data Context {
  observer: Text? = none,
  habits: Map<Text, Habits> = Map(),
  star: Text? = none,
  date: WrittenDate? = none,
}

pub const no_observer = "Say whose notes these are, with a line such as “observer ABC” above them."

// Whether the word is about one slip of the fingers away from the heading.
pub fn Heading.resembles(self, word: Str) -> Bool {
  word.first_bytes(1) == @name.first_bytes(1)
    and (word.size - @name.size).abs() <= 1
    and word.bytes.count(letter => not @name.has(letter)) <= 1
}

// After a heading that can't be read, the notes must not go on using the one before it.
pub fn Context.forget(edit self, heading: Heading) {
  match heading {
    :observer => self = Context { habits: replace(edit @habits, Map()) }
    :star => @star = none
    :clock => if @observer is some(name) { @habits.get_or_insert(name, Habits {}).clock = none }
    :dates => if @observer is some(name) { @habits.get_or_insert(name, Habits {}).keeping = none }
  }
}

pub fn Context.read_heading(edit self, heading: Heading, value: Str) {
  @forget(heading)
  if value.is_empty() { fail mistake("Something has to follow “{heading.name}”.") }
  if heading == :observer {
    @observer = value.upper_ascii()
    return
  }

  edit habits = @habits.get_or_insert(@observer else fail mistake(no_observer), Habits {})
  match heading {
    :clock => habits.clock = clock_named(value)
    :dates => habits.keeping = keeping_named(value)
    else => @star = value
  }
}

fn clock_named(name: Str) -> LogClock {
  found = read_clock(name)
    else fail mistake("Write the clock as UT, UT+1, UT-5 or a place such as Europe/London.")
  LogClock { name, zone: found }
}

fn keeping_named(name: Str) -> Keeping {
  Keeping.from_name(name.lower_ascii())
    else fail mistake("Write “dates evening” or “dates calendar”.")
}

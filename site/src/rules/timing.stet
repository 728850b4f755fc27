// Each step from the time that was written to the moment that it means, for the page to show.
import zone { LocalTime }
import ./clocks { Pass, is_covered, is_gmt, is_the_one_meant, moment_of }
import ./headings { LogClock }
import ./nights { Keeping, LogDate, WrittenTime, minutes_into, wall_time }

// No other file can make or change one, so these claims hold for every note.
pub type Timing {
  pub readonly date: LogDate,
  pub readonly written: WrittenTime,
  pub readonly keeping: Keeping,
  pub readonly clock: Text,
  pub readonly wall: LocalTime,
  pub readonly moment: Moment,
}
  claim if @keeping == :calendar { minutes_into(@date, @wall) == @written }
  // In a log that's kept by evening, a time after midnight belongs to the following date.
  claim if @keeping == :evening {
    minutes_into(@date, @wall) == if @written < 720 { @written + 1440 } else { @written }
  }

pub fn Timing.new(
  date: LogDate,
  written: WrittenTime,
  keeping: Keeping,
  clock: LogClock,
  pass: Pass?,
) -> Timing {
  claim if succeeds {
    (result.date, result.written, result.keeping) == (date, written, keeping)
  }

  claim if succeeds and is_covered(result.wall) {
    is_the_one_meant(clock.zone, result.moment, result.wall, pass)
  }

  wall = wall_time(date, written, keeping)
  Timing {
    date,
    written,
    keeping,
    clock: clock.name,
    wall,
    moment: moment_of(wall, clock.zone, pass),
  }
}

// Until 1925, astronomers' GMT began at noon, so such a time may be twelve hours out.
pub fn Timing.is_old_gmt(self) -> Bool { @date.year < 1925 and is_gmt(@clock) }

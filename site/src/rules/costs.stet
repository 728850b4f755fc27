// What a listed line of the notes takes with it. It may have been meant to change the date or a
// heading, and the notes below it mustn't be read as if it hadn't. `cost_of` decides, and `pay`
// does all the forgetting, once for a line.
//
// Some lines are listed after they've been read, and so never come here and cost only themselves: a
// note in GMT before 1925, a note of an uncharted star, and a date or a heading with an x.
import ./guesses/heading_words { log_words, runs_into_heading }
import ./guesses/log_lines { is_about_one_night, may_have_year }
import ./guesses/times { find_time }
import ./headings { Context, Heading }

// Why a line couldn't be read.
pub type Fault =
  | bad_note              // It has a time, and any date before that is sound.
  | not_understood        // It isn't a heading, and doesn't begin with a time or a sound date.
  | doubtful_name         // It's an observer or star line whose name may not be all that it seems.
  | bad_heading(Heading)  // It's a heading that `read_heading` refused.

pub type Cost =
  | itself
  | night                   // The date, until the next one.
  | heading(Heading)        // The night, and what that heading was to replace.
  | log(line_to_mend: Int)  // The night and every heading, until each is stated again.

pub fn cost_of(fault: Fault, content: Str, line: Int, context: Context) -> Cost {
  if runs_into_heading(content, log_words) { return :log(line) }

  words = content.words().list()
  match fault {
    :bad_note => if words[find_time(words)..].any(may_have_year) { :night } else { :itself }
    :not_understood => if is_about_one_night(content, words) { :night } else { :log(line) }
    :doubtful_name => :log(line)

    // If an earlier line has ended the log, that may be all that's wrong with this one.
    :bad_heading(heading) if heading == :edition or context.is_too_late_for(heading) =>
      :log(context.unread_line else line)

    // It takes the night too, since it may have been “dates 2024-03-10”.
    :bad_heading(heading) => :heading(heading)
  }
}

pub fn pay(edit context: Context, cost: Cost, line: Int) {
  match cost {
    :itself => {}
    :night => context.date = none
    :heading(heading) => {
      forget(edit context, heading)
      context.date = none
      context.heading_line = line
    }
    :log(line_to_mend) => end_log(edit context, line_to_mend)
  }
}

// Forgets what one kind of heading has said. A clock, a way of dating or an edition with no known
// observer above it could be anyone's.
fn forget(edit context: Context, heading: Heading) {
  match heading {
    :observer => context.begin_log(none)
    :star => context.star = none
    :clock | :dates | :edition => for name, edit habits in context.habits {
      if context.observer is some(current) and name != current { continue }
      match heading {
        :clock => habits.clock = none
        :dates => habits.keeping = none
        else => habits.editions = Map()
      }
    }
  }
}

// Forgets them all, since nothing says which heading a line was meant to be, if any.
fn end_log(edit context: Context, line_to_mend: Int) {
  claim context.observer is none and context.is_below_note == (old context).is_below_note
  claim context.star is none and context.unread_line == line_to_mend
  claim context.says_no_more_than(old context) and context.has_ended_editions(old context)
  claim context.has_spared_others(old context)

  for heading in [Heading.edition, :clock, :dates] { forget(edit context, heading) }
  context = Context {
    habits: replace(edit context.habits, Map()),
    unread_line: line_to_mend,
    is_below_note: context.is_below_note,
  }
}

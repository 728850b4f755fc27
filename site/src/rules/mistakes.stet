// What's wrong with something that was written, in a sentence for the person who has to mend it.
pub data Mistake { message: Text }

pub fn mistake(message: Str) -> Mistake { Mistake { message } }

pub fn below_unread_line(line: Int) -> Mistake {
  mistake("This is left out until line {line} is mended, since that may be a mistyped heading.")
}

pub const no_edition_name = "Write “edition” and a name of one word, like “edition 1972”."

pub const number_or_remark =
  "In a name, write a number like “No. 2”, and not “#2”. For a remark, put a space after the #."

// A mistake, and the line that it's on. Lines count from 1.
pub data Problem { line: Int, message: Text }

pub data ProblemGroup { message: Text, first_line: Int, count: Int = 0 }

// One missing heading gives the same problem on every line below it, so those are listed once.
pub fn grouped(problems: [Problem]) -> List<ProblemGroup> {
  var groups = Map<Text, ProblemGroup>()
  for it in problems {
    groups.get_or_insert(it.message, ProblemGroup {
      message: it.message,
      first_line: it.line,
    }).count += 1
  }

  groups.values()
}

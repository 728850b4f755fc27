// What's wrong with something that was written, in a sentence for the person who has to mend it.
pub data Mistake { message: Text }

pub fn mistake(message: Str) -> Mistake { Mistake { message } }

// A mistake, and the line that it's on. Lines count from 1.
pub data Problem { line: Int, message: Text }

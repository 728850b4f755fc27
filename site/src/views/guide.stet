// How to write notes and charts.
import icons { Icon }
import widgets/dialog

// The examples are in the order that a notebook would have them, and a test reads them as one.
pub const heading_examples: List<(Str, Str)> = [
  (
    "observer ABC",
    "Whose notes follow. Each observer needs the next three lines. A clock or dates line is refused below a note, so to change your own, put another observer line above it.",
  ),
  (
    "clock Europe/London",
    "The clock that they read. A place follows summer time. UT and UT-5 don't.",
  ),
  (
    "dates evening",
    "One date for the whole night, so a time before noon is on the next day. Otherwise write “dates calendar”.",
  ),
  (
    "star R Leo",
    "The variable, spelled as on its chart. Write a number in its name like No. 2, since # begins a remark.",
  ),
  (
    "edition 2011",
    "The edition of that variable's chart that this observer uses, from here down and in their later logs. It's needed if there are several.",
  ),
  (
    "2024-03-09",
    "The date, which can also begin a note's line. 9 Mar 2024 works too, and 2024-03-09/10 always means a whole night.",
  ),
]

pub const note_examples: List<(Str, Str)> = [
  ("21:40 A 2 V 3 B", "Two fifths of the way from A to B. So are A2V3B and A(2)V(3)B."),
  ("22:10 V = B", "As bright as B."),
  ("23:00 A+2 # haze", "Two tenths of a magnitude fainter than A. A remark follows #."),
  (
    "23:40 A3V1B, B-2",
    "Any number of estimates, parted by commas or semicolons. They're averaged into one row, but a limit keeps a row of its own. If one can't be used, none is.",
  ),
  ("25:30 <B", "Fainter than B. It stays a limit. 25:30 is 01:30 the next morning."),
  ("02:15 R CrB: A-1", "Another variable, for this line only. It comes before the first estimate."),
  ("x 02:30 V = A", "The whole line is set aside. It's drawn as a cross, and isn't submitted."),
]

pub const chart_examples: List<(Str, Str)> = [
  ("chart R Leo", "The variable whose comparison stars follow."),
  (
    "edition 2011",
    "Begins an edition, whose name is one word. A chart that has only one needn't name it.",
  ),
  ("A 5.6", "A label, of letters or of digits, and its magnitude, which needs its point."),
  ("B 6.4 -> 6.55", "A revision. The page uses the new magnitude, and shows what that changed."),
  ("edition 1972", "Another edition, with labels of its own."),
  ("B same as 2011 A", "A link. This B is star A on edition 2011, and has its magnitudes."),
  (
    "C 6.5 -> same as 2011 B",
    "A link that's made as a revision, so the page shows what it changed.",
  ),
]

pub view Guide(on.close) {
  <dialog.Dialog class="guide" aria-label="How to write notes" on.close={on.close()}>
    <header>
      <h2>"How to write notes"</h2>
      <button class="icon ghost" aria-label="Close the guide" on.click={on.close()}>
        <Icon name={icons.x}/>
      </button>
    </header>
    <Examples title="Above the notes" examples={heading_examples}/>
    <Examples title="A time, and its estimates" examples={note_examples}/>
    <Examples title="Under Charts" examples={chart_examples}/>
  </dialog.Dialog>
}

view Examples(title: Str, examples: [(Str, Str)]) {
  <h3>{title}</h3>
  <dl>
    for at, example in examples key at {
      <div><dt><code>{example.0}</code></dt><dd>{example.1}</dd></div>
    }
  </dl>
}

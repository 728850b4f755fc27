// The way back from a point to its notes, with each stage written out.
import icons { Icon }
import ../attention
import ../rules/explanations { arithmetic, edition_and_links, time_steps }
import ../rules/julian { julian_date }
import ../rules/notes { Note }
import ../rules/reduction { Point }
import ../rules/rows { magnitude_of }
import ../state
import ./editor { edit_line }
import ./ruler { Ruler }

pub view Working(point: Point) {
  row = point.row

  <header>
    <h2>
      "{row.reading.text()} " <small>"at JD {julian_date(row.moment)}, by {row.observer()}"</small>
    </h2>
    <button
      class="icon ghost small"
      aria-label="Close the working"
      on.click={attention.clear_note()}
    >
      <Icon name={icons.x}/>
    </button>
  </header>
  <p class="verdict">{verdict(point)}</p>
  for at, doubt in point.doubts key at {
    <p class="doubt-text"><Icon name={icons.circle_alert}/>{doubt.text()}</p>
  }
  for notes in row.sitting.notes.chunks_by(note => note.line) key notes[0].line {
    <LineWorking notes={notes}/>
  }
}

fn verdict(point: Point) -> Text {
  count = point.row.sitting.notes.size
  kind = if point.is_set_aside() {
    "Set aside, and left out of the table."
  } else if point.row.is_limit() {
    "A limit, which is never averaged."
  } else if count > 1 {
    "The mean of {count} estimates that were made together."
  } else {
    "A single estimate."
  }

  if point.was is some(was) { "{kind} It was {was.text()} before the revision." } else { kind }
}

// The working follows the note, so the button to put it back is right there.
fn toggle(note: Note) {
  state.set_aside(note.line, not note.is_set_aside)
  attention.reveal_note(note.id())
}

// Takes the row's notes from one line.
view LineWorking(notes: [Note]) {
  note = notes[0]

  <article>
    <div class="row">
      <code>{notes.map(it => it.comparison.text()).join(", ")}</code>
      if not note.remark.is_empty() { <em class="muted">{note.remark}</em> }
      <button class="small ghost end" on.click={edit_line(:notes, note.line)}>
        "Edit line {note.line}"
      </button>
      <button class="small" on.click={toggle(note)}>
        if note.is_set_aside { "Put back" } else { "Set aside" }
      </button>
    </div>
    if attention.curve?.is_parted(note.line) == true {
      <p class="muted">
        "Line {note.line} gives more than one point, and is set aside as a whole."
      </p>
    }
    <ol class="time-steps" aria-label="From the time to the Julian date">
      for step in time_steps(note.timing) { <li>{step}</li> }
    </ol>
    if not note.edition.is_empty() {
      <p class="edition">{edition_and_links(notes, state.reduced.charts)}</p>
    }
    for it in notes key it.place { <Arithmetic note={it}/> }
  </article>
}

view Arithmetic(note: Note) {
  catalog = state.catalog

  <div class="row">
    if note.comparison is :between(it) {
      <Ruler
        bracket={it}
        first={magnitude_of(it.first, note, catalog)}
        second={magnitude_of(it.second, note, catalog)}
      />
    }
    <span class="arithmetic">{arithmetic(note, catalog)}</span>
  </div>
}

// Decides which notes were made together. It never sees a chart, so no revision can regroup them.
import ./notes { Note }

// The notes that go into one row of the table.
pub type Sitting { pub readonly notes: List<Note> }
  claim @notes.size >= 1
  claim every note in @notes {
    note.observer == @notes[0].observer and note.star == @notes[0].star
  }
  // A limit always sits alone, so there's nothing that it could be averaged with.
  claim every note in @notes { not note.is_limit() or @notes.size == 1 }

pub fn Sitting.new(note: Note) -> Sitting { Sitting { notes: [note] } }

// The window runs from a sitting's first note, so a long series can't chain into one point.
fn is_together(first: Note, note: Note, window: Duration) -> Bool {
  if first.is_limit() or note.is_limit() { return false }
  first.observer == note.observer
    and first.star == note.star
    and 0s <= note.timing.moment - first.timing.moment <= window
}

pub spec fn fits(sitting: Sitting, window: Duration) -> Bool {
  start = sitting.notes[0].timing.moment
  every note in sitting.notes { 0s <= note.timing.moment - start <= window }
}

spec fn are_apart(sittings: [Sitting], window: Duration) -> Bool {
  every later in 0..sittings.size {
    every earlier in 0..later {
      (a, b) = (sittings[earlier].notes[0], sittings[later].notes[0])
      a.is_limit()
        or b.is_limit()
        or a.star != b.star
        or a.observer != b.observer
        or b.timing.moment - a.timing.moment > window
    }
  }
}

// The same for two sittings, whichever of them comes first.
pub spec fn could_not_join(one: Sitting, other: Sitting, window: Duration) -> Bool {
  (a, b) = (one.notes[0], other.notes[0])
  a.is_limit()
    or b.is_limit()
    or a.star != b.star
    or a.observer != b.observer
    or b.timing.moment - a.timing.moment > window
    or a.timing.moment - b.timing.moment > window
}

spec fn place(note: Note) -> (Bool, Str, Str, Moment) {
  (note.is_limit(), note.star, note.observer, note.timing.moment)
}

pub fn sittings_of(notes: [Note], window: Duration) -> List<Sitting> {
  require window >= 0s
  claim is_permutation(result.flat_map(sitting => sitting.notes), notes)
  claim every sitting in result { fits(sitting, window) }
  claim every sitting in result {
    every note in sitting.notes { notes.has(note) }
  }

  // Estimates that were made together are combined: no sitting could have joined an earlier one.
  claim are_apart(result, window)

  // Limits go last, so that they can't come between two estimates that were made together.
  ordered = notes.sorted_by(it => (it.is_limit(), it.star[..], it.observer[..], it.timing.moment))
  var sittings = List<Sitting>()
  for at, note in ordered {
    invariant identical(sittings.flat_map(sitting => sitting.notes), ordered[..at])
    invariant are_apart(sittings, window)
    invariant every i in 0..sittings.size {
      place(sittings[i].notes[0]) <= place(sittings[sittings.size - 1].notes[0])
    }

    invariant if sittings.size > 0 {
      at > 0 and place(sittings[sittings.size - 1].notes[0]) <= place(ordered[at - 1])
    }

    if sittings.last() is some(last) and is_together(last.notes[0], note, window) {
      var joined = sittings.pop() else panic("there's a last sitting")
      joined.notes.push(note)
      sittings.push(joined)
    } else {
      sittings.push(Sitting(note))
    }
  }

  sittings
}

pub spec fn is_one_line(sitting: Sitting) -> Bool {
  every note in sitting.notes { note.line == sitting.notes[0].line }
}

// What each line would give if there were no other.
pub fn sittings_by_line(notes: [Note]) -> List<Sitting> {
  claim is_permutation(result.flat_map(sitting => sitting.notes), notes)
  claim every sitting in result { is_one_line(sitting) }

  lines = notes.chunks_by(note => note.line)
  var sittings = List<Sitting>()
  for at, on_line in lines {
    invariant is_permutation(sittings.flat_map(it => it.notes), lines[..at].flat_map(it => it))

    sittings.append(sittings_of(on_line, 0s))
  }

  sittings
}

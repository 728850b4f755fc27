// The proof that revising comparison stars changes only the estimates that used them.
import ./charts { Catalog, StarId }
import ./notes { Note }
import ./rows {
  is_charted, is_usable, meaning, names, reading_of, rows_of, sittings_in_order, total,
}
import ./sittings { Sitting }

// Any number of their magnitudes may differ.
pub spec fn list_the_same_stars(before: Catalog, after: Catalog) -> Bool {
  every id: StarId { before.has(id) == after.has(id) }
}

// None of the stars that the note is written against was revised.
pub spec fn is_untouched(note: Note, before: Catalog, after: Catalog) -> Bool {
  every id: StarId { not names(note, id) or before.get(id) == after.get(id) }
}

pub proof fn an_estimate_is_unchanged(note: Note, before: Catalog, after: Catalog) {
  require is_charted(note, before) and is_untouched(note, before, after)
  claim reading_of(note, after) == reading_of(note, before)
}

pub proof fn a_total_is_unchanged(sitting: Sitting, before: Catalog, after: Catalog) {
  claim if every note in sitting.notes { is_untouched(note, before, after) } {
    total(sitting, after) == total(sitting, before)
  }

  if every note in sitting.notes { is_untouched(note, before, after) } {
    prove every note in sitting.notes { meaning(note, after) == meaning(note, before) }
  }
}

// After a revision the table has the same rows, made of the same notes, at the same times. Only a
// row that used a revised star can have another magnitude.
pub proof fn the_other_rows_are_unchanged(
  notes: [Note],
  window: Duration,
  before: Catalog,
  after: Catalog,
) {
  require window >= 0s and list_the_same_stars(before, after)
  claim if rows_of(notes, before, window) returns was {
    if rows_of(notes, after, window) returns now {
      now.size == was.size and every i in 0..was.size {
        now[i].sitting == was[i].sitting
          and now[i].moment == was[i].moment
          and (now[i].reading == was[i].reading
            or any note in was[i].sitting.notes { not is_untouched(note, before, after) })
      }
    }
  }

  proof filter_same(notes, note => is_usable(note, before), note => is_usable(note, after))

  sittings = sittings_in_order(notes.filter(note => is_usable(note, before)), window)
  prove every sitting in sittings {
    total(sitting, after) == total(sitting, before)
      or any note in sitting.notes { not is_untouched(note, before, after) }
  } by {
    a_total_is_unchanged(sitting, before, after)
  }
}

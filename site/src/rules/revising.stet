// The proof that revising a comparison star changes only the estimates that used it.
import ./charts { Catalog, StarId }
import ./notes { Note }
import ./rows { is_charted, is_usable, reading_of, rows_of, total, uses }
import ./sittings { Sitting, sittings_of }

// The two catalogs list the same stars, and agree on all of them but one.
spec fn differ_only_in(before: Catalog, after: Catalog, revised: StarId) -> Bool {
  every id: StarId {
    before.has(id) == after.has(id) and (id == revised or before.get(id) == after.get(id))
  }
}

pub proof fn an_estimate_is_unchanged(
  note: Note,
  before: Catalog,
  after: Catalog,
  revised: StarId,
) {
  require differ_only_in(before, after, revised) and is_charted(note, before)
  require not uses(note, revised)
  claim reading_of(note, after) == reading_of(note, before)
}

proof fn a_total_is_unchanged(sitting: Sitting, before: Catalog, after: Catalog, revised: StarId) {
  require differ_only_in(before, after, revised)
  require every note in sitting.notes { is_charted(note, before) }
  claim sitting.notes.any(note => uses(note, revised))
    or total(sitting, after) == total(sitting, before)

  if not sitting.notes.any(note => uses(note, revised)) {
    prove every note in sitting.notes { reading_of(note, after) == reading_of(note, before) } by {
      an_estimate_is_unchanged(note, before, after, revised)
    }
  }
}

// After a revision the table has the same rows, made of the same notes, at the same times. Only a
// row that used the revised star can have another magnitude.
pub proof fn the_other_rows_are_unchanged(
  notes: [Note],
  window: Duration,
  before: Catalog,
  after: Catalog,
  revised: StarId,
) {
  require window >= 0s and differ_only_in(before, after, revised)
  claim if rows_of(notes, before, window) returns was {
    if rows_of(notes, after, window) returns now {
      now.size == was.size and every i in 0..was.size {
        now[i].sitting == was[i].sitting
          and now[i].moment == was[i].moment
          and (was[i].uses(revised) or now[i].reading == was[i].reading)
      }
    }
  }

  proof filter_same(notes, note => is_usable(note, before), note => is_usable(note, after))

  sittings = sittings_of(notes.filter(note => is_usable(note, before)), window)
  prove every sitting in sittings {
    sitting.notes.any(note => uses(note, revised))
      or total(sitting, after) == total(sitting, before)
  } by {
    a_total_is_unchanged(sitting, before, after, revised)
  }
}

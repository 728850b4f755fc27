// The proof that revising comparison stars changes only the estimates that used them. brief.stet
// builds on it for the whole table.
import ./charts { Catalog, StarId }
import ./notes { Note }
import ./rows { is_charted, meaning, names, reading_of, total }
import ./sittings { Sitting }

// Any number of their magnitudes may differ.
pub spec fn list_the_same_stars(before: Catalog, after: Catalog) -> Bool {
  every id: StarId { before.has(id) == after.has(id) }
}

// None of the stars that the note is written against was revised.
pub spec fn is_untouched(note: Note, before: Catalog, after: Catalog) -> Bool {
  every id: StarId { not names(note, id) or before.get(id) == after.get(id) }
}

pub proof fn an_estimate_is_unchanged(note: Note, before: Catalog, after: Catalog) {
  require is_charted(note, before) and is_untouched(note, before, after)
  claim reading_of(note, after) == reading_of(note, before)
}

pub proof fn a_total_is_unchanged(sitting: Sitting, before: Catalog, after: Catalog) {
  claim if every note in sitting.notes { is_untouched(note, before, after) } {
    total(sitting, after) == total(sitting, before)
  }

  if every note in sitting.notes { is_untouched(note, before, after) } {
    prove every note in sitting.notes { meaning(note, after) == meaning(note, before) }
  }
}

// Lemmas for reduction.stet.
part of reduction

spec fn has_its_notes(curve: Curve, notes: [Note], catalog: Catalog) -> Bool {
  is_permutation(
    notes_in(curve.points),
    notes.filter(note => note.star == curve.star).filter(note => is_usable(note, catalog)),
  )
}

proof fn count_in_curves(curves: [Curve], notes: [Note], catalog: Catalog, note: Note) {
  require curves.all_distinct(curve => curve.star)
  require every curve in curves { has_its_notes(curve, notes, catalog) }
  claim notes_in(points_in(curves)).count_of(note)
    == if is_usable(note, catalog) and any curve in curves { curve.star == note.star } {
      notes.count_of(note)
    } else {
      0
    }

  if curves.last() is some(last) {
    others = curves[..curves.size - 1]
    count_in_curves(others, notes, catalog, note)
  }
}

proof fn the_curves_share_out_the_notes(curves: [Curve], notes: [Note], catalog: Catalog) {
  require curves.all_distinct(curve => curve.star)
  require every curve in curves { has_its_notes(curve, notes, catalog) }
  require every note in notes {
    not is_usable(note, catalog) or any curve in curves { curve.star == note.star }
  }

  claim is_permutation(notes_in(points_in(curves)), notes.filter(note => is_usable(note, catalog)))

  (submitted, usable) = (notes_in(points_in(curves)), notes.filter(it => is_usable(it, catalog)))
  prove every note in submitted + usable { submitted.count_of(note) == usable.count_of(note) } by {
    count_in_curves(curves, notes, catalog, note)
  }
}

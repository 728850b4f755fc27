// Lemmas for reduction.stet.
part of reduction

spec fn has_its_notes(curve: Curve, notes: [Note], catalog: Catalog) -> Bool {
  is_permutation(
    notes_in(curve.points),
    notes.filter(note => note.star == curve.star).filter(note => is_usable(note, catalog)),
  )
}

proof fn count_in_one_curve(curve: Curve, notes: [Note], catalog: Catalog, note: Note) {
  require has_its_notes(curve, notes, catalog)
  claim notes_in(curve.points).count_of(note)
    == if curve.star == note.star and is_usable(note, catalog) { notes.count_of(note) } else { 0 }

  own = notes.filter(it => it.star == curve.star)
  permutation_count_of(notes_in(curve.points), own.filter(it => is_usable(it, catalog)), note)
  count_in_filter(own, it => is_usable(it, catalog), note)
  count_in_filter(notes, it => it.star == curve.star, note)
}

proof fn count_in_curves(curves: [Curve], notes: [Note], catalog: Catalog, note: Note) {
  require curves.all_distinct(curve => curve.star)
  require every curve in curves { has_its_notes(curve, notes, catalog) }
  claim notes_in(points_in(curves)).count_of(note)
    == if is_usable(note, catalog) and any curve in curves { curve.star == note.star } {
      notes.count_of(note)
    } else {
      0
    }

  if curves.last() is some(last) {
    others = curves[..curves.size - 1]
    count_in_curves(others, notes, catalog, note)
    count_in_one_curve(last, notes, catalog, note)
    prove identical(points_in(curves), points_in(others) + last.points)
    flat_map_join(points_in(others), last.points, point => point.row.sitting.notes)
    count_of_concat(notes_in(points_in(others)), notes_in(last.points), note)
  }
}

proof fn the_curves_share_out_the_notes(curves: [Curve], notes: [Note], catalog: Catalog) {
  require curves.all_distinct(curve => curve.star)
  require every curve in curves { has_its_notes(curve, notes, catalog) }
  require every note in notes {
    not is_usable(note, catalog) or any curve in curves { curve.star == note.star }
  }

  claim is_permutation(notes_in(points_in(curves)), notes.filter(note => is_usable(note, catalog)))

  (submitted, usable) = (notes_in(points_in(curves)), notes.filter(it => is_usable(it, catalog)))
  prove every note in submitted + usable { submitted.count_of(note) == usable.count_of(note) } by {
    count_in_curves(curves, notes, catalog, note)
    count_in_filter(notes, it => is_usable(it, catalog), note)
  }
}

proof fn count_in_filter<T: Exact>(items: [T], keep: fn(T) -> Bool, item: T) {
  claim items.filter(keep).count_of(item) == if keep(item) { items.count_of(item) } else { 0 }
}

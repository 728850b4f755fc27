// Lemmas for brief.stet.
part of brief

import ../magnitudes { Reading }
import ../sittings { Sitting }

proof fn limits_in_one_entry(entry: Entry, point: Point, charted: Catalog, revised: Catalog) {
  require describes(entry, point) and is_reduced(point, charted, revised)
  claim keeps_limits(entry, point.row, revised)
}

proof fn nights_in_one_entry(entry: Entry, point: Point, charted: Catalog, revised: Catalog) {
  require describes(entry, point) and is_reduced(point, charted, revised)
  claim keeps_nights(entry, point.row)
}

proof fn mark_on_one_entry(entry: Entry, point: Point, charted: Catalog, revised: Catalog) {
  require describes(entry, point) and is_reduced(point, charted, revised)
  claim entry.was.is_empty() or used_a_revised_star(point.row, charted, revised)

  one_reading(point.row, charted, point.was else point.row.reading, revised, point.row.reading)
}

proof fn one_reading(row: Row, before: Catalog, was: Reading, after: Catalog, now: Reading) {
  require reads_as(row.sitting, before, was) and reads_as(row.sitting, after, now)
  claim was == now or used_a_revised_star(row, before, after)

  a_total_is_unchanged(row.sitting, before, after)
}

proof fn same_stars(before: Reduction, after: Reduction) {
  require before.charts.stars.map(it => it.id) == after.charts.stars.map(it => it.id)
  require before.charts.are_listed_in(before.charted, before.revised)
  require after.charts.are_listed_in(after.charted, after.revised)
  claim list_the_same_stars(before.revised, after.revised)
  claim before.charts.variables() == after.charts.variables()

  (was, now) = (before.charts.stars, after.charts.stars)
  prove identical(was.map(star => star.id.chart), now.map(star => star.id.chart))
}

proof fn same_lines(notes: [Note], before: Catalog, after: Catalog) {
  require list_the_same_stars(before, after)
  claim identical(charted_lines(notes, before), charted_lines(notes, after))

  filter_same(
    notes,
    note => is_on_charted_line(note, notes, before),
    note => is_on_charted_line(note, notes, after),
  )
}

spec fn sittings_in(points: [Point]) -> [Sitting] { points.map(point => point.row.sitting) }

proof fn sittings_by_curve(curves: [Curve]) {
  claim identical(
    sittings_in(points_in(curves)),
    curves.flat_map(curve => sittings_in(curve.points)),
  )
}

proof fn same_sittings(
  before: Reduction,
  after: Reduction,
  was: Curve,
  now: Curve,
  notes: [Note],
  window: Duration,
) {
  require list_the_same_stars(before.revised, after.revised)
  require is_curve_of(was, notes, before.charted, before.revised, window)
  require is_curve_of(now, notes, after.charted, after.revised, window)
  claim identical(sittings_in(was.points), sittings_in(now.points))

  filter_same(
    notes,
    note => is_usable(note, before.revised),
    note => is_usable(note, after.revised),
  )
}

proof fn same_rows(before: Reduction, after: Reduction, notes: [Note], window: Duration) {
  require list_the_same_stars(before.revised, after.revised)
  require before.curves.map(curve => curve.star) == after.curves.map(curve => curve.star)
  require are_curves_of(before.curves, notes, before.charted, before.revised, window)
  require are_curves_of(after.curves, notes, after.charted, after.revised, window)

  spec was = points_in(before.curves)
  spec now = points_in(after.curves)
  claim now.size == was.size and every at in 0..was.size {
    identical(now[at].row.sitting, was[at].row.sitting)
      and now[at].row.moment.ms() == was[at].row.moment.ms()
      and (now[at].row.reading == was[at].row.reading
        or used_a_revised_star(was[at].row, before.revised, after.revised))
  }

  (earlier, later) = (before.curves, after.curves)
  prove every i in 0..earlier.size {
    identical(sittings_in(earlier[i].points), sittings_in(later[i].points))
  } by {
    own = notes.filter(note => note.star == earlier[i].star)
    same_sittings(before, after, earlier[i], later[i], own, window)
  }

  flat_map_same(
    earlier,
    curve => sittings_in(curve.points),
    later,
    curve => sittings_in(curve.points),
  )

  // Each curve has the same sittings as before, so the whole table has.
  sittings_by_curve(earlier)
  sittings_by_curve(later)
  prove every at in 0..was.size { identical(now[at].row.sitting, was[at].row.sitting) }
  prove every at in 0..was.size {
    now[at].row.reading == was[at].row.reading
      or used_a_revised_star(was[at].row, before.revised, after.revised)
  } by {
    one_reading(
      was[at].row,
      before.revised,
      was[at].row.reading,
      after.revised,
      now[at].row.reading,
    )
  }
}

proof fn only_its_labels_are_revised(
  row: Row,
  source: StarId,
  before: Reduction,
  after: Reduction,
) {
  require revises_only(source, before.charts, after.charts)
  require before.charts.are_listed_in(before.charted, before.revised)
  require after.charts.are_listed_in(after.charted, after.revised)
  claim not used_a_revised_star(row, before.revised, after.revised)
    or used_under_any_label(row, source, before.charts)

  prove every at, star in before.charts.stars {
    star.source() == source or after.charts.stars[at].current() == star.current()
  }
}

proof fn edition_of_one_note(note: Note, placed: [Note], written: [Note], reduced: Reduction) {
  require placed.has(note) and is_usable(note, reduced.revised)
  require reduced.charts.are_listed_in(reduced.charted, reduced.revised)
  require placed.size == written.size
  require every at, it in placed { is_placed(it, written[at], reduced.charts) }
  claim any it in written { is_on_its_edition(note, it, reduced.charts) }

  prove reduced.charts.lists(StarId {
    chart: note.star,
    edition: note.edition,
    label: note.comparison.labels()[0],
  })
}

proof fn only_kept_notes_are_used(notes: [Note], reduced: Reduction, window: Duration) {
  spec kept = charted_lines(notes, reduced.revised)

  require are_curves_of(reduced.curves, kept, reduced.charted, reduced.revised, window)

  claim every it in notes_in(points_in(reduced.curves)) {
    kept.has(it) and notes.has(it) and is_usable(it, reduced.revised)
  }
}

proof fn fate_of_one_note(note: Note, log: Logbook, reduced: Reduction, window: Duration) {
  spec kept = charted_lines(log.notes, reduced.revised)

  require log.notes.has(note) and share_their_lines(log.notes)
  require are_curves_of(reduced.curves, kept, reduced.charted, reduced.revised, window)
  require lists_whole_lines(reduced.problems, kept)
  require lists_what_is_left_out(reduced.problems, log, reduced.revised)

  claim is_in_table(note.line, note.place, reduced)
    == not (note.is_set_aside or any it in reduced.problems { it.line == note.line })

  used = notes_in(points_in(reduced.curves))
  prove is_permutation(used, kept.filter(it => is_usable(it, reduced.revised)))
}

proof fn lines_in_one_curve(
  curve: Curve,
  own: [Note],
  notes: [Note],
  reduced: Reduction,
  window: Duration,
) {
  require share_their_lines(notes) and every note in own { notes.has(note) }
  require is_curve_of(curve, own, reduced.charted, reduced.revised, window)
  claim every i, a in curve.points {
    every j, b in curve.points {
      j <= i or a.row.is_limit() or b.row.is_limit() or not share_a_line(a.row, b.row)
    }
  }

  prove every note in notes_in(curve.points) { notes.has(note) }
  prove every point in curve.points {
    every note in point.row.sitting.notes { notes.has(note) }
  }
}

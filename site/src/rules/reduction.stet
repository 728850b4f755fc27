// Runs a notebook through every stage, and keeps what the page needs to show the working.
import ./charts { Catalog, Charts, read_charts }
import ./doubts { Backsteps, Doubt, backsteps_in, doubts_about }
import ./editions { why_uncharted, with_only_editions }
import ./magnitudes { Reading }
import ./mistakes { Problem }
import ./notebook { Notebook, Tolerance }
import ./notes { Logbook, Note, NoteId, lists_whole_lines, read_logbook, share_their_lines }
import ./rows {
  Row, charted_lines, is_on_charted_line, comes_before, is_charted, is_usable, mean_time,
  on_charted_lines, reads_as, row_of, rows_of, sittings_in_order,
}
import ./sittings { fits, is_one_line, sittings_by_line }

part proofs/reduction

// A row, with what it read before the charts' revisions if that was different.
pub data Point { row: Row, was: Reading? = none, doubts: List<Doubt> = [] }

pub fn Point.is_set_aside(self) -> Bool { @row.sitting.notes[0].is_set_aside }

// One variable's points in order of time. Those that are set aside are drawn, but never submitted.
pub data Curve { key star: Text, points: List<Point>, set_aside: List<Point> }

pub fn Curve.observers(self) -> List<Text> {
  Set.of(@points.map(it => Text(it.row.observer()))).keys().sorted()
}

pub fn Curve.point_at(self, id: NoteId) -> Point? {
  @points.first_where(it => it.row.has_note(id))
    else (try @set_aside.first_where(it => it.row.has_note(id)))
}

// Whether the line gave more than one point, as it does when it has a limit beside other estimates.
pub fn Curve.is_parted(self, line: Int) -> Bool {
  @points.count(it => it.row.has_line(line)) + @set_aside.count(it => it.row.has_line(line)) > 1
}

pub data Reduction {
  charts: Charts,
  charted: Catalog,
  revised: Catalog,
  // How many lines have notes, whether or not they're used.
  dated: Size,
  problems: List<Problem>,
  curves: List<Curve>,
}

// The points of the submission, star by star.
pub spec fn points_in(curves: [Curve]) -> [Point] { curves.flat_map(curve => curve.points) }

pub spec fn notes_in(points: [Point]) -> [Note] {
  points.flat_map(point => point.row.sitting.notes)
}

// Adds up a number over every row of the submission.
pub fn Reduction.total(self, of: fn(Point) -> Int) -> Int { @curves.sum(it => it.points.sum(of)) }

pub fn Reduction.count(self, is_counted: fn(Point) -> Bool) -> Int {
  @curves.sum(it => it.points.count(is_counted))
}

// A line that's in no row, and that nobody set aside, is listed as a problem.
pub spec fn lists_what_is_left_out(
  problems: [Problem],
  logbook: Logbook,
  catalog: Catalog,
) -> Bool {
  (every problem in logbook.problems { problems.has(problem) }) and every note in logbook.notes {
    note.is_set_aside
      or (is_usable(note, catalog) and is_on_charted_line(note, logbook.notes, catalog))
      or any problem in problems { problem.line == note.line }
  }
}

fn problems_of(logbook: Logbook, charts: Charts, catalog: Catalog) -> List<Problem> {
  proved require share_their_lines(logbook.notes)
  proved require lists_whole_lines(logbook.problems, logbook.notes)
  claim lists_what_is_left_out(result, logbook, catalog)
  claim lists_whole_lines(result, charted_lines(logbook.notes, catalog))

  var problems = logbook.problems
  var listed = Set<Int>()
  for at, note in logbook.notes {
    invariant every problem in logbook.problems { problems.has(problem) }
    invariant problems.all_distinct(it => it.line)
    invariant every problem in problems {
      logbook.problems.has(problem) or listed.has(problem.line)
    }

    invariant every line: Int {
      not listed.has(line)
        or ((any problem in problems { problem.line == line })
          and any it in logbook.notes { it.line == line and not is_charted(it, catalog) })
    }

    invariant every it in logbook.notes[..at] {
      it.is_set_aside or is_charted(it, catalog) or listed.has(it.line)
    }

    if not note.is_set_aside and not is_charted(note, catalog) and not listed.has(note.line) {
      listed.add(note.line)
      problems.push(Problem { line: note.line, message: why_uncharted(note, charts, catalog) })
    }
  }

  problems.sorted_by(problem => problem.line)
}

// The row reads as the revised stars make it, and `was` is there just if the charted ones differ.
pub spec fn is_reduced(point: Point, charted: Catalog, revised: Catalog) -> Bool {
  row = point.row
  row.moment.ms() == mean_time(row.sitting)
    and reads_as(row.sitting, revised, row.reading)
    and reads_as(row.sitting, charted, point.was else row.reading)
    and point.was != row.reading
}

// Each charted note that's set aside is in exactly one point, with none from another line.
spec fn are_crossed_points(points: [Point], notes: [Note], revised: Catalog) -> Bool {
  crossed = notes.filter(note => note.is_set_aside and is_charted(note, revised))
  is_permutation(notes_in(points), crossed) and every point in points {
    is_one_line(point.row.sitting) and reads_as(point.row.sitting, revised, point.row.reading)
  }
}

// The curve is made of these notes, and of no others.
pub spec fn is_curve_of(
  curve: Curve,
  notes: [Note],
  charted: Catalog,
  revised: Catalog,
  window: Duration,
) -> Bool {
  opaque

  points = curve.points
  usable = notes.filter(note => is_usable(note, revised))
  is_permutation(notes_in(points), usable)
    and window >= 0s
    and identical(points.map(point => point.row.sitting), sittings_in_order(usable, window))
    and every point in points {
      is_reduced(point, charted, revised) and fits(point.row.sitting, window)
    }
    and every i, a in points {
      every j, b in points { j <= i or comes_before(a.row.sitting, b.row.sitting, window) }
    }
    and are_crossed_points(curve.set_aside, notes, revised)
}

// Each note that can be reduced is in exactly one row, on the curve of its own variable.
pub spec fn are_curves_of(
  curves: [Curve],
  notes: [Note],
  charted: Catalog,
  revised: Catalog,
  window: Duration,
) -> Bool {
  opaque

  is_permutation(notes_in(points_in(curves)), notes.filter(note => is_usable(note, revised)))
    and curves.all_distinct(curve => curve.star)
    and every point in points_in(curves) { is_reduced(point, charted, revised) }
    and every curve in curves {
      is_curve_of(curve, notes.filter(note => note.star == curve.star), charted, revised, window)
    }
}

fn point_of(row: Row, charted: Catalog, doubts: List<Doubt>) -> Point {
  was = row_of(row.sitting, charted).reading
  Point { row, was: if was == row.reading { none } else { was }, doubts }
}

fn crossed_points(notes: [Note], revised: Catalog) -> List<Point> {
  claim are_crossed_points(result, notes, revised)

  crossed = notes.filter(note => note.is_set_aside and is_charted(note, revised))
  sittings = sittings_by_line(crossed)
  points = sittings.map(sitting => Point { row: row_of(sitting, revised) })
  proof flat_map_same(points, point => point.row.sitting.notes, sittings, sitting => sitting.notes)
  points
}

fn curve_of(
  star: Str,
  notes: [Note],
  charted: Catalog,
  revised: Catalog,
  window: Duration,
  tolerance: Tolerance,
  backsteps: Backsteps,
) -> Curve {
  require window >= 0s
  claim result.star == star
  claim is_curve_of(result, notes, charted, revised, window)

  table = rows_of(notes, revised, window)
  doubts = doubts_about(table, revised, tolerance, backsteps)
  points = List.filled_by(table.size, at => point_of(table[at], charted, doubts[at]))
  proof flat_map_same(points, point => point.row.sitting.notes, table, row => row.sitting.notes)
  Curve { star, points, set_aside: crossed_points(notes, revised) }
}

fn curves_of(
  notes: [Note],
  variables: [Text],
  charted: Catalog,
  revised: Catalog,
  window: Duration,
  tolerance: Tolerance,
  backsteps: Backsteps,
) -> List<Curve> {
  require window >= 0s
  proved require variables.all_distinct(name => name)
  proved require every id, _ in revised { variables.has(id.chart) }
  claim result.map(curve => curve.star) == variables
  claim are_curves_of(result, notes, charted, revised, window)

  by_star = notes.group_by(note => note.star)
  var curves = List<Curve>()
  for at, star in variables {
    invariant curves.size == at and every i, curve in curves { curve.star == variables[i] }

    own = by_star.get(star) else []
    prove identical(own, notes.filter(note => note.star == star))
    curves.push(curve_of(star, own, charted, revised, window, tolerance, backsteps))
  }

  proof the_curves_share_out_the_notes(curves, notes, revised)
  curves
}

// There's a curve for each chart, in the charts' order, even if it has no notes yet.
pub fn reduce(notebook: Notebook) -> Reduction {
  spec log = with_only_editions(read_logbook(notebook.notes), read_charts(notebook.charts))
  spec window = 1m * notebook.window_minutes
  claim identical(result.charts, read_charts(notebook.charts))
  claim result.charts.are_listed_in(result.charted, result.revised)
  claim result.curves.map(curve => curve.star) == result.charts.variables()
  spec kept = charted_lines(log.notes, result.revised)
  claim are_curves_of(result.curves, kept, result.charted, result.revised, window)
  claim share_their_lines(log.notes) and lists_whole_lines(result.problems, kept)
  claim lists_what_is_left_out(result.problems, log, result.revised)

  charts = read_charts(notebook.charts)
  logbook = with_only_editions(read_logbook(notebook.notes), charts)
  (charted, revised) = (charts.as_charted(), charts.as_revised())
  problems = problems_of(logbook, charts, revised)
  backsteps = backsteps_in(logbook.notes)
  dated = logbook.notes.count(note => note.place == 0)
  curves = curves_of(
    on_charted_lines(take logbook.notes, revised),
    charts.variables(),
    charted,
    revised,
    1m * notebook.window_minutes,
    notebook.tolerance,
    backsteps,
  )
  Reduction { charts, charted, revised, dated, problems, curves }
}

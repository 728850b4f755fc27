// Runs a notebook through every stage, and keeps what the page needs to show the working.
import ./charts { Catalog, Charts, StarId, read_charts }
import ./doubts { Doubt, doubts_about }
import ./magnitudes { Reading }
import ./mistakes { Problem }
import ./notebook { Notebook }
import ./notes { Note, read_logbook }
import ./rows { Row, is_charted, row_of, rows_of }
import ./sittings { Sitting }

// A row, with what it read before the charts' revisions if that was different.
pub data Point { row: Row, was: Reading? = none, doubts: List<Doubt> = [] }

pub fn Point.is_set_aside(self) -> Bool { @row.sitting.notes[0].is_set_aside }

// One variable's points in order of time. Those that are set aside are drawn, but never submitted.
pub data Curve { key star: Text, points: List<Point>, set_aside: List<Point> }

pub fn Curve.observers(self) -> List<Text> {
  Set.of(@points.map(it => Text(it.row.observer()))).keys().sorted()
}

pub fn Curve.point_at(self, line: Int) -> Point? {
  @points.first_where(it => it.row.has_line(line))
    else (try @set_aside.first_where(it => it.row.has_line(line)))
}

pub data Reduction { charts: Charts, dated: Size, problems: List<Problem>, curves: List<Curve> }

// Adds up a number over every row of the submission.
pub fn Reduction.total(self, of: fn(Point) -> Int) -> Int { @curves.sum(it => it.points.sum(of)) }

pub fn Reduction.count(self, is_counted: fn(Point) -> Bool) -> Int {
  @curves.sum(it => it.points.count(is_counted))
}

fn uncharted(note: Note, charts: Charts, catalog: Catalog) -> Problem {
  missing =
    note.comparison.labels().filter(label => not catalog.has(StarId { chart: note.star, label }))
  message = if charts.stars.any(star => star.id.chart == note.star) {
    "The chart for {note.star} has no star {missing.join(" or ")}."
  } else {
    "There's no chart for {note.star}. Add one under Charts, spelled the same way."
  }

  Problem { line: note.line, message }
}

fn curve_of(star: Str, notes: [Note], charts: Charts, notebook: Notebook) -> Curve {
  (charted, catalog) = (charts.as_charted(), charts.as_revised())
  table = rows_of(notes, catalog, 1m * notebook.window_minutes)

  var points = List<Point>()
  for at, doubts in doubts_about(table, catalog, notebook.tolerance) {
    was = row_of(table[at].sitting, charted).reading
    points.push(Point {
      row: table[at],
      was: if was == table[at].reading { none } else { was },
      doubts,
    })
  }

  crossed = notes.filter(note => note.is_set_aside and is_charted(note, catalog))
  Curve {
    star,
    points,
    set_aside: crossed.map(note => Point { row: row_of(Sitting(note), catalog) }),
  }
}

// There's a curve for each chart, in the charts' order, even if it has no notes yet.
pub fn reduce(notebook: Notebook) -> Reduction {
  (logbook, charts) = (read_logbook(notebook.notes), read_charts(notebook.charts))
  catalog = charts.as_revised()
  var by_star = Map.of(charts.stars, star => (star.id.chart, List<Note>()))
  var problems = logbook.problems
  for note in logbook.notes {
    if edit by_star.get(note.star) is some(listed) { listed.push(note) }
    if not note.is_set_aside and not is_charted(note, catalog) {
      problems.push(uncharted(note, charts, catalog))
    }
  }

  problems.sort_by(problem => problem.line)
  curves = by_star.map((star, notes) => curve_of(star, notes, charts, notebook))
  Reduction { charts, dated: logbook.notes.size, problems, curves }
}

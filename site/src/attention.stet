// What the person is looking at: a variable, a line of the notes, and the point that it became.
import ./rules/charts { ChartStar, StarId }
import ./rules/notes { NoteId }
import ./rules/reduction { Curve, Point }
import ./state { Sheet }

var chosen_star: Text? = none

// A variable, and the edition of its chart that was last chosen, by itself or with a point.
var chosen_edition: (Text, Text)? = none

// An edition that's chosen by itself shows in place of the point's, until a point is chosen again.
var is_point_overruled = false

var chosen_note: NoteId? = none
pub live line: Int? = @chosen_note?.line
pub var open_sheet = Sheet.notes

// This goes up whenever the editor should scroll to the line, even if that's the same line again.
pub var reveals = 0

// The comparison star whose points stand out on the curve.
pub var spotlight: StarId? = none

pub live curve: Curve? = curve_named(@chosen_star)
pub live point: Point? = if @chosen_note is some(id) { point_on(@curve, id) } else { none }

live variable = @curve?.star else ""
pub live editions: List<Text> = state.reduced.charts.editions_of(@variable)

pub live edition: Text = if @point is some(point) and not @is_point_overruled {
  point.row.sitting.notes[0].edition
} else {
  @editions.first_where(it => @chosen_edition == some((@variable, it)))
    else @editions.last()
    else ""
}

pub live comparison_stars: List<ChartStar> =
  state.reduced.charts.stars.filter(it => it.id.chart == @variable and it.id.edition == @edition)

fn curve_named(star: Str?) -> Curve? {
  curves = state.reduced.curves
  curves.first_where(it => it.star == star) else (try curves.first())
}

// An edit may have taken the estimate off its line, which leaves the line's first.
fn point_on(within: Curve?, id: NoteId) -> Point? {
  within?.point_at(id) else (try within?.point_at(NoteId { ..id, place: 0 }))
}

pub fn choose_star(star: Str) {
  @chosen_star = star
  @chosen_edition = none
  @spotlight = none
  @chosen_note = none
}

pub fn choose_edition(name: Str) {
  @chosen_edition = (@variable, Text(name))
  @is_point_overruled = true
}

pub fn clear_edition() { @chosen_edition = none }

pub fn shine_on(id: StarId?) { @spotlight = id }

pub fn open(sheet: Sheet) { @open_sheet = sheet }

pub fn clear_line() { @chosen_note = none }

// The caret is on this line, so the light curve follows it. If one of the line's points is chosen
// already, it stays so.
pub fn follow_line(number: Int) {
  first = NoteId { line: number, place: 0 }
  if @line != number { @chosen_note = first }
  @is_point_overruled = false
  found = state.reduced.curves.first_where(it => it.point_at(first) is not none) else return
  @chosen_star = found.star

  // The point's edition stays when its working is closed.
  @chosen_edition = (@variable, @edition)
}

// A point or a row was chosen, so the notebook turns to its note.
pub fn reveal_note(id: NoteId) {
  @chosen_note = id
  reveal_line(id.line)
}

pub fn reveal_line(number: Int) {
  follow_line(number)
  @open_sheet = :notes
  @reveals += 1
}

// What the person is looking at: a variable, a line of the notes, and the point that it became.
import ./rules/charts { ChartStar, StarId }
import ./rules/notes { NoteId }
import ./rules/reduction { Curve, Point }
import ./state { Sheet }

data Edition { variable: Text, name: Text }

// Which edition's comparison stars show.
type EditionChoice =
  | by_itself(Edition)         // This one, even if the chosen point is on another.
  | with_point(was: Edition?)  // The chosen point's, or while there's none, the last to be chosen.

fn EditionChoice.last(self) -> Edition? {
  match self {
    :by_itself(edition) => edition
    :with_point(was) => was
  }
}

var chosen_star: Text? = none
var edition_choice = EditionChoice.with_point(none)
var chosen_note: NoteId? = none
pub live line: Int? = @chosen_note?.line
pub var open_sheet = Sheet.notes

// This goes up whenever the editor should scroll to the line, even if that's the same line again.
pub var reveals = 0

// The comparison star whose points stand out on the curve.
pub var spotlight: StarId? = none

pub live curve: Curve? = curve_named(@chosen_star)
pub live point: Point? = if @chosen_note is some(id) { point_on(@curve, id) } else { none }

live variable = @curve?.star else ""
pub live editions: List<Text> = state.reduced.charts.editions_of(@variable)

// With no choice that's on this variable's chart, it's the last edition to be begun there.
pub live edition: Text = if @edition_choice is :with_point(_) and @point is some(point) {
  edition_of(point).name
} else {
  @editions.first_where(name => @edition_choice.last() == Edition { variable: @variable, name })
    else @editions.last()
    else ""
}

pub live comparison_stars: List<ChartStar> =
  state.reduced.charts.stars.filter(it => it.id.chart == @variable and it.id.edition == @edition)

fn curve_named(star: Str?) -> Curve? {
  curves = state.reduced.curves
  curves.first_where(it => it.star == star) else (try curves.first())
}

// An edit may have taken the estimate off its line, which leaves the line's first.
fn point_on(within: Curve?, id: NoteId) -> Point? {
  within?.point_at(id) else (try within?.point_at(NoteId { ..id, place: 0 }))
}

// A point may have notes on several editions, and goes by its first.
fn edition_of(chosen: Point) -> Edition {
  Edition { variable: chosen.row.star(), name: chosen.row.sitting.notes[0].edition }
}

pub fn choose_star(star: Str) {
  @chosen_star = star
  @spotlight = none
  clear_note_and_edition()
}

// Another notebook has taken this one's place.
pub fn start_over() {
  @open_sheet = :notes
  clear_note_and_edition()
}

fn clear_note_and_edition() {
  @chosen_note = none
  @edition_choice = :with_point(none)
}

pub fn choose_edition(name: Str) {
  @edition_choice = :by_itself(Edition { variable: @variable, name })
}

pub fn shine_on(id: StarId?) { @spotlight = id }

pub fn open(sheet: Sheet) { @open_sheet = sheet }

// This closes the working. The edition that was chosen with its point stays.
pub fn clear_note() { @chosen_note = none }

// The caret is on this line, so the light curve follows it. If one of the line's points is chosen
// already, it stays so.
pub fn follow_line(number: Int) {
  first = NoteId { line: number, place: 0 }
  if @line != number { @chosen_note = first }
  if state.reduced.curves.first_where(it => it.point_at(first) is not none) is some(found) {
    @chosen_star = found.star
  }

  @edition_choice =
    :with_point(if @point is some(it) { edition_of(it) } else { @edition_choice.last() })
}

// A point or a row was chosen, so the notebook turns to its note.
pub fn reveal_note(id: NoteId) {
  @chosen_note = id
  reveal_line(id.line)
}

pub fn reveal_line(number: Int) {
  follow_line(number)
  @open_sheet = :notes
  @reveals += 1
}

// What the person is looking at: a variable, a line of the notes, and the point that it became.
import ./rules/charts { StarId }
import ./rules/reduction { Curve, Point }
import ./state { Sheet }

var chosen_star: Text? = none

pub var line: Int? = none
pub var open_sheet = Sheet.notes

// This goes up whenever the editor should scroll to the line, even if that's the same line again.
pub var reveals = 0

// The comparison star whose points stand out on the curve.
pub var spotlight: StarId? = none

pub live curve: Curve? = curve_named(@chosen_star)
pub live point: Point? = if @line is some(number) { @curve?.point_at(number) } else { none }

fn curve_named(star: Str?) -> Curve? {
  curves = state.reduced.curves
  curves.first_where(it => it.star == star) else (try curves.first())
}

pub fn choose_star(star: Str) {
  @chosen_star = star
  @spotlight = none
  @line = none
}

pub fn shine_on(id: StarId?) { @spotlight = id }

pub fn open(sheet: Sheet) { @open_sheet = sheet }

pub fn clear_line() { @line = none }

// The caret is on this line, so the light curve follows it.
pub fn follow_line(number: Int) {
  @line = number
  if state.reduced.curves.first_where(it => it.point_at(number) is not none) is some(found) {
    @chosen_star = found.star
  }
}

// A point or a row was chosen, so the notebook turns to its note.
pub fn reveal_line(number: Int) {
  follow_line(number)
  @open_sheet = :notes
  @reveals += 1
}

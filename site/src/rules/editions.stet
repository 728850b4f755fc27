// Decides which edition of its chart a note is reduced on, and never by its date or its labels.
import ./charts { Catalog, Charts }
import ./notes { Logbook, Note }
import ./rows { id_of }
import ./shorthand { begins_with_estimate, late_name }

// The note is as it was written, but for being given its variable's only edition.
pub spec fn is_placed(note: Note, written: Note, charts: Charts) -> Bool {
  names = charts.editions_of(written.star)
  identical(note, Note { ..written, edition: note.edition })
    and note.edition
      == if written.edition.is_empty() and names.size == 1 { names[0] } else { written.edition }
}

// A note that states no edition is on its variable's only one. If there are several it's left on
// none, where there are no stars to reduce it with.
pub fn with_only_editions(take logbook: Logbook, charts: Charts) -> Logbook {
  spec written = (old logbook).notes
  claim identical(result.problems, (old logbook).problems)
  claim result.notes.size == written.size
  claim every at, note in result.notes { is_placed(note, written[at], charts) }

  for edit note in logbook.notes {
    if note.edition.is_empty() and charts.editions_of(note.star) is [only] { note.edition = only }
  }

  logbook
}

pub fn why_uncharted(note: Note, charts: Charts, catalog: Catalog) -> Text {
  editions = charts.editions_of(note.star)
  missing =
    note.comparison.labels().filter(label => not catalog.has(id_of(label, note))).join(" or ")
  if editions.has(note.edition) {
    "Edition {note.edition} of the chart for {note.star} has no star {missing}."
  } else if editions.is_empty() and not charts.stars.any(star => star.id.chart == note.star) {
    if begins_with_estimate(note.star) { return late_name }
    "There's no chart for {note.star}. Add one under Charts, spelled the same way."
  } else if not note.edition.is_empty() {
    "The chart for {note.star} has no edition {note.edition}. Add it under Charts, spelled the same way."
  } else if editions.is_empty() {
    "The chart for {note.star} has no star {missing}."
  } else {
    choices = editions.map(name => "“edition {name}”").join(" or ")
    "Say which edition the observer used, with {choices} below “star {note.star}”."
  }
}

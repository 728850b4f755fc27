// The brief's three rules, two about editions and three about lines of several estimates, for the
// table that the page shows and downloads. Each holds for any notebook, whatever its text is read
// as.
import ./charts { Catalog, Charts, StarId }
import ./editions { is_placed, with_only_editions }
import ./julian { is_julian_date_of }
import ./notebook { Notebook }
import ./notes { Logbook, Note, lists_whole_lines, read_logbook, share_their_lines }
import ./reduction {
  Curve, Point, Reduction, are_curves_of, is_curve_of, is_reduced, lists_what_is_left_out, notes_in,
  points_in, reduce,
}
import ./revising { a_total_is_unchanged, is_untouched, list_the_same_stars }
import ./rows { Row, charted_lines, is_on_charted_line, is_usable, mean_time, names, reads_as }
import ./submission { Entry, describes, entries_of, spells }

part proofs/brief

// A fainter-than note is an entry of its own, which is written as a limit at its comparison star's
// magnitude. No other note is in a limit's entry.
spec fn keeps_limits(entry: Entry, row: Row, catalog: Catalog) -> Bool {
  every note in row.sitting.notes {
    if note.comparison is :fainter_than(label) {
      limit = catalog.get(StarId { chart: note.star, edition: note.edition, label }) else 0
      row.sitting.notes.size == 1
        and entry.kind == :limit
        and spells(entry.magnitude, :fainter_than(limit))
    } else {
      entry.kind != :limit
    }
  }
}

pub proof fn a_limit_stays_a_limit(notebook: Notebook) {
  claim if reduce(notebook) returns reduced {
    if entries_of(reduced) returns entries {
      every at, point in points_in(reduced.curves) {
        keeps_limits(entries[at], point.row, reduced.revised)
      }
    }
  }

  if reduce(notebook) returns reduced {
    if entries_of(reduced) returns entries {
      prove every at, point in points_in(reduced.curves) {
        keeps_limits(entries[at], point.row, reduced.revised)
      } by {
        limits_in_one_entry(entries[at], point, reduced.charted, reduced.revised)
      }
    }
  }
}

// The entry is dated by the mean of its notes' moments. In a log that's kept by evening, the clock
// at each of those read the written time, on the next date if that was before noon.
spec fn keeps_nights(entry: Entry, row: Row) -> Bool {
  is_julian_date_of(entry.julian_date, row.moment)
    and row.moment.ms() == mean_time(row.sitting)
    and every note in row.sitting.notes {
      it = note.timing
      if it.keeping == :evening and it.written < 24 * 60 {
        it.wall.time.hour * 60 + it.wall.time.minute == it.written
          and it.wall.date.day_number() == it.date.day_number() + Int(it.written < 12 * 60)
      }
    }
}

pub proof fn a_time_after_midnight_is_on_the_next_date(notebook: Notebook) {
  claim if reduce(notebook) returns reduced {
    if entries_of(reduced) returns entries {
      every at, point in points_in(reduced.curves) { keeps_nights(entries[at], point.row) }
    }
  }

  if reduce(notebook) returns reduced {
    if entries_of(reduced) returns entries {
      prove every at, point in points_in(reduced.curves) {
        keeps_nights(entries[at], point.row)
      } by {
        nights_in_one_entry(entries[at], point, reduced.charted, reduced.revised)
      }
    }
  }
}

spec fn used_a_revised_star(row: Row, before: Catalog, after: Catalog) -> Bool {
  any note in row.sitting.notes { not is_untouched(note, before, after) }
}

pub proof fn only_rows_that_used_a_revised_star_are_marked(notebook: Notebook) {
  claim if reduce(notebook) returns reduced {
    if entries_of(reduced) returns entries {
      every at, point in points_in(reduced.curves) {
        entries[at].was.is_empty()
          or used_a_revised_star(point.row, reduced.charted, reduced.revised)
      }
    }
  }

  if reduce(notebook) returns reduced {
    if entries_of(reduced) returns entries {
      prove every at, point in points_in(reduced.curves) {
        entries[at].was.is_empty()
          or used_a_revised_star(point.row, reduced.charted, reduced.revised)
      } by {
        mark_on_one_entry(entries[at], point, reduced.charted, reduced.revised)
      }
    }
  }
}

// The two entries are of the same notes at the same time, and have the same magnitude too unless
// one of those notes used a revised star.
spec fn is_redone(was: Entry, now: Entry, row: Row, before: Catalog, after: Catalog) -> Bool {
  (now.star, now.observer, now.line, now.estimates)
      == (was.star, was.observer, was.line, was.estimates)
    and now.julian_date == was.julian_date
    and (now.magnitude == was.magnitude or used_a_revised_star(row, before, after))
}

spec fn have_the_same_labels(before: Charts, after: Charts) -> Bool {
  before.stars.map(it => it.id) == after.stars.map(it => it.id)
    and before.editions == after.editions
}

// Give any of the charts' stars any other magnitudes. The table keeps its rows and their order.
pub proof fn revising_changes_only_rows_that_used_it(notebook: Notebook, charts: Text) {
  claim if reduce(notebook) returns before {
    if reduce(Notebook { ..notebook, charts }) returns after {
      if have_the_same_labels(before.charts, after.charts) {
        if entries_of(before) returns was {
          if entries_of(after) returns now {
            now.size == was.size and every at, point in points_in(before.curves) {
              is_redone(was[at], now[at], point.row, before.revised, after.revised)
            }
          }
        }
      }
    }
  }

  if reduce(notebook) returns before {
    if reduce(Notebook { ..notebook, charts }) returns after {
      if have_the_same_labels(before.charts, after.charts) {
        same_stars(before, after)
        notes = with_only_editions(read_logbook(notebook.notes), before.charts).notes
        prove identical(notes, with_only_editions(read_logbook(notebook.notes), after.charts).notes)
        same_lines(notes, before.revised, after.revised)
        same_rows(before, after, charted_lines(notes, before.revised), 1m * notebook.window_minutes)
      }
    }
  }
}

// The charts have the same labels and links, and just this star may have been given a new
// magnitude.
spec fn revises_only(source: StarId, before: Charts, after: Charts) -> Bool {
  have_the_same_labels(before, after)
    and after.stars.size == before.stars.size
    and every at, star in before.stars {
      after.stars[at].link == star.link
        and (star.link is not none
          or star.id == source
          or after.stars[at].current() == star.current())
    }
}

spec fn used_under_any_label(row: Row, source: StarId, charts: Charts) -> Bool {
  any note in row.sitting.notes {
    any star in charts.stars { star.source() == source and names(note, star.id) }
  }
}

pub proof fn revising_a_shared_star_changes_only_its_rows(
  notebook: Notebook,
  charts: Text,
  source: StarId,
) {
  claim if reduce(notebook) returns before {
    if reduce(Notebook { ..notebook, charts }) returns after {
      if revises_only(source, before.charts, after.charts) {
        if entries_of(before) returns was {
          if entries_of(after) returns now {
            now.size == was.size and every at, point in points_in(before.curves) {
              now[at].magnitude == was[at].magnitude
                or used_under_any_label(point.row, source, before.charts)
            }
          }
        }
      }
    }
  }

  revising_changes_only_rows_that_used_it(notebook, charts)
  if reduce(notebook) returns before {
    if reduce(Notebook { ..notebook, charts }) returns after {
      if revises_only(source, before.charts, after.charts) {
        prove every point in points_in(before.curves) {
          not used_a_revised_star(point.row, before.revised, after.revised)
            or used_under_any_label(point.row, source, before.charts)
        } by {
          only_its_labels_are_revised(point.row, source, before, after)
        }
      }
    }
  }
}

// The note is on the edition that it was read with, or with none, on the only one. `read_logbook`
// claims that the first is the one that its own observer stated.
spec fn is_on_its_edition(note: Note, written: Note, charts: Charts) -> Bool {
  is_placed(note, written, charts)
    and (not written.edition.is_empty() or charts.editions_of(note.star).size <= 1)
}

pub proof fn a_note_is_reduced_only_on_its_own_edition(notebook: Notebook) {
  claim if reduce(notebook) returns reduced {
    every note in notes_in(points_in(reduced.curves)) {
      any written in read_logbook(notebook.notes).notes {
        is_on_its_edition(note, written, reduced.charts)
      }
    }
  }

  if reduce(notebook) returns reduced {
    log = read_logbook(notebook.notes)
    placed = with_only_editions(log, reduced.charts).notes
    only_kept_notes_are_used(placed, reduced, 1m * notebook.window_minutes)
    prove every note in notes_in(points_in(reduced.curves)) {
      any written in log.notes { is_on_its_edition(note, written, reduced.charts) }
    } by {
      edition_of_one_note(note, placed, log.notes, reduced)
    }
  }
}

spec fn is_in_table(line: Int, place: Int, reduced: Reduction) -> Bool {
  any note in notes_in(points_in(reduced.curves)) { note.line == line and note.place == place }
}

// Each estimate is in the table just if its line is neither listed nor set aside. `read_logbook`
// claims that there's a note for every part of a line that it doesn't list.
pub proof fn no_estimate_is_dropped_unnoticed(notebook: Notebook) {
  claim if reduce(notebook) returns reduced {
    every note in read_logbook(notebook.notes).notes {
      is_in_table(note.line, note.place, reduced)
        == not (note.is_set_aside or any it in reduced.problems { it.line == note.line })
    }
  }

  if reduce(notebook) returns reduced {
    written = read_logbook(notebook.notes).notes
    log = with_only_editions(read_logbook(notebook.notes), reduced.charts)
    prove every at, note in written {
      is_in_table(note.line, note.place, reduced)
        == not (note.is_set_aside or any it in reduced.problems { it.line == note.line })
    } by {
      fate_of_one_note(log.notes[at], log, reduced, 1m * notebook.window_minutes)
    }
  }
}

pub proof fn a_line_is_listed_once_and_none_of_it_is_used(notebook: Notebook) {
  claim if reduce(notebook) returns reduced {
    reduced.problems.all_distinct(it => it.line) and every problem in reduced.problems {
      every note in notes_in(points_in(reduced.curves)) { note.line != problem.line }
    }
  }

  if reduce(notebook) returns reduced {
    notes = with_only_editions(read_logbook(notebook.notes), reduced.charts).notes
    only_kept_notes_are_used(notes, reduced, 1m * notebook.window_minutes)
  }
}

spec fn share_a_line(one: Row, other: Row) -> Bool {
  any a in one.sitting.notes {
    any b in other.sitting.notes { a.line == b.line }
  }
}

// Whatever the window, only a limit is parted from the rest of its line.
pub proof fn a_line_is_averaged_into_one_row(notebook: Notebook) {
  claim if reduce(notebook) returns reduced {
    every curve in reduced.curves {
      every i, a in curve.points {
        every j, b in curve.points {
          j <= i or a.row.is_limit() or b.row.is_limit() or not share_a_line(a.row, b.row)
        }
      }
    }
  }

  if reduce(notebook) returns reduced {
    notes = with_only_editions(read_logbook(notebook.notes), reduced.charts).notes
    prove every curve in reduced.curves {
      every i, a in curve.points {
        every j, b in curve.points {
          j <= i or a.row.is_limit() or b.row.is_limit() or not share_a_line(a.row, b.row)
        }
      }
    } by {
      own = charted_lines(notes, reduced.revised).filter(note => note.star == curve.star)
      lines_in_one_curve(curve, own, notes, reduced, 1m * notebook.window_minutes)
    }
  }
}

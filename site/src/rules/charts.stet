// A chart lists the comparison stars around one variable, and may have several editions. A revision
// is written beside the old magnitude, as in "B 6.4 -> 6.55", so the page can show what it changes.
import ./guesses/chart_lines { is_meant_as_star, may_be_name, resembles_edition }
import ./lines {
  is_cut_at_number, is_one_word, line_at, spaced, split_heading, split_remark, with_line,
}
import ./magnitudes { Charted, read_magnitude }
import ./mistakes { Problem, below_unread_line, mistake, no_edition_name, number_or_remark }
import ./shorthand { is_label }

// Every edition of every chart has its own A and B. An edition with no name is "".
pub data StarId { chart: Text, edition: Text, label: Text }

// "B same as 2011 A", or as a revision, "B 7.0 -> same as 2011 A".
pub data Link { to: StarId, is_revision: Bool }

pub fn Link.text(self) -> Text { "same as {@to.edition} {@to.label}" }

pub data ChartStar { id: StarId, key line: Int, charted: Charted, revised: Charted?, link: Link? }

pub fn ChartStar.current(self) -> Charted { @revised else @charted }

// Where the star's magnitude is written. All the labels of one star have the same source.
pub fn ChartStar.source(self) -> StarId {
  if @link is some(it) { it.to } else { @id }
}

pub type Catalog = Map<StarId, Charted>

// The names of each variable's editions, in the order that they were begun. One that has no stars
// counts too, since notes may have been made with it.
pub type Editions = Map<Text, List<Text>>

pub type Charts {
  pub readonly stars: List<ChartStar>,
  pub readonly editions: Editions,
  pub readonly problems: List<Problem>,
}
  // No star has two magnitudes.
  claim @stars.all_distinct(star => star.id)
  // A variable that has named editions has no stars outside them.
  claim every star in @stars {
    not star.id.edition.is_empty() or not @editions.has(star.id.chart)
  }
  claim every star in @stars {
    star.link is none or any named in @stars { is_linked_to(star, named) }
  }

// A link names an unlinked star on another edition of the same chart, and has its magnitudes.
pub spec fn is_linked_to(star: ChartStar, named: ChartStar) -> Bool {
  star.link is some(link)
    and link.to == named.id
    and named.link is none
    and named.id.chart == star.id.chart
    and named.id.edition != star.id.edition
    and (star.revised else star.charted) == (named.revised else named.charted)
    and (link.is_revision or star.charted == named.charted)
}

pub spec fn Charts.lists(self, id: StarId) -> Bool {
  any star in @stars { star.id == id }
}

// The two catalogs have the charts' stars and no others, before their revisions and after.
pub spec fn Charts.are_listed_in(self, charted: Catalog, revised: Catalog) -> Bool {
  (every id: StarId {
    charted.has(id) == @lists(id) and revised.has(id) == @lists(id)
  })
    and every star in @stars {
      charted.get(star.id) == star.charted
        and revised.get(star.id) == (star.revised else star.charted)
    }
}

// The variables that have a chart, in the order that they were written.
pub fn Charts.variables(self) -> List<Text> {
  claim result.all_distinct(name => name)
  claim every star in @stars { result.has(star.id.chart) }

  Set.of(@stars.map(star => star.id.chart)).keys()
}

pub fn Charts.editions_of(self, chart: Str) -> [Text] { @editions.get(chart) else [] }

// Every label that a star has, on any edition.
pub fn Charts.labels_of(self, source: StarId) -> List<StarId> {
  @stars.filter(it => it.source() == source).map(it => it.id)
}

// A star counts once, however many editions have it.
pub fn Charts.count_revised(self) -> Size {
  Set.of(@stars.filter(it => it.revised is not none).map(it => it.source())).size
}

pub fn Charts.as_charted(self) -> Catalog {
  claim every id: StarId { result.has(id) == @lists(id) }
  claim every star in @stars { result.get(star.id) == star.charted }

  Map.of(@stars, star => (star.id, star.charted))
}

pub fn Charts.as_revised(self) -> Catalog {
  claim every id: StarId { result.has(id) == @lists(id) }
  claim every star in @stars { result.get(star.id) == (star.revised else star.charted) }

  Map.of(@stars, star => (star.id, star.current()))
}

const how_to_write = "Write a label and its magnitude, like B 6.4 or B 6.4 -> 6.55."

const how_to_link = "Write a link like “B same as 2011 A” or “B 7.0 -> same as 2011 A”."

const no_point =
  "A magnitude needs its point, like B 6.0. If this is a name, put “chart” before it."

fn magnitude_in(text: Str) -> Charted {
  read_magnitude(text.trim())
    else fail mistake("Write a magnitude with its point and up to two decimals, like 6.4.")
}

type EditionName = Text where not it.is_empty()

// What a star's line says after its label.
type Written =
  | magnitudes(charted: Charted, revised: Charted?)
  | link(edition: EditionName, label: Text, charted: Charted?)

data StarLine { line: Int, written: Written }

fn read_magnitudes(text: Str) -> Written {
  (charted, revised) = text.cut_text("->")
  :magnitudes(magnitude_in(charted), if revised is some(it) { magnitude_in(it) } else { none })
}

// Takes what's on each side of "same as". An edition's name is exact, and may have any sign in it.
fn read_link(before: Str, after: Str) -> Written {
  ["", name, label] = after.split(' ').list() else fail mistake(how_to_link)
  edition = EditionName.of(name) else fail mistake(how_to_link)
  if not is_label(label) { fail mistake(how_to_link) }
  if before.is_blank() { return :link(edition, label, none) }
  :link(
    edition,
    label,
    magnitude_in(before.trim().strip_suffix("->") else fail mistake(how_to_link)),
  )
}

fn read_star(content: Str) -> (Text, Written) {
  (start, named) = content.lower_ascii().cut_text("same as")
  (label, some(rest)) = spaced(content[..start.size]).cut(' ') else fail mistake(how_to_write)

  // "edition=026.04" is a mistyped heading.
  if not is_label(label) or label.lower_ascii() == "edition" {
    fail mistake("A label is all letters or all digits, and can't be V.")
  }

  after = named else return (Text(label), read_magnitudes(rest))
  (Text(label), read_link(rest, content[content.size - after.size..]))
}

fn advice(content: Str) -> Str {
  if resembles_edition(spaced(content).cut(' ').0) {
    no_edition_name
  } else if may_be_name(content) {
    no_point
  } else {
    "This isn't a heading like “chart R Leo”, or a star like B 6.4 or B 6.4 -> 6.55."
  }
}

// Whose stars follow. After a line that can't be read, that isn't known.
type Section = missing | chart(name: Text, edition: Text) | unread(line: Int)

// The lines that have been read. Whether a star can be used depends on those below it too.
data Draft {
  section: Section = :missing,
  editions: Editions = Map(),
  stars: Map<StarId, StarLine> = Map(),
}

fn Section.chart_and_edition(self) -> (Text, Text) {
  match self {
    :chart(name, edition) => (name, edition)
    :unread(at) => fail below_unread_line(at)
    :missing => fail mistake("Put a line such as “chart R Leo” above this.")
  }
}

fn Draft.begin_chart(edit self, name: Str, is_numbered: Bool, line: Int) {
  @section = :unread(line)
  if is_numbered { fail mistake(number_or_remark) }
  if name.is_empty() {
    fail mistake("Name the chart's variable, like “chart R Leo”.")
  }

  @section = :chart(name, "")
}

fn Draft.begin_edition(edit self, name: Str, line: Int) {
  (chart, _) = @section.chart_and_edition()
  if not is_one_word(name) {
    @section = :unread(line)
    fail mistake(no_edition_name)
  }

  @section = :chart(chart, name)
  edit names = @editions.get_or_insert(chart, [])
  if not names.has(name) { names.push(name) }
}

fn Draft.add_star(edit self, content: Str, line: Int) {
  (chart, edition) = @section.chart_and_edition()
  (label, written) = read_star(content) catch e {
    if is_meant_as_star(content, not edition.is_empty()) { fail e }

    // This may be a mistyped heading, and the stars under it mustn't join the chart above.
    @section = :unread(line)
    fail mistake(advice(content))
  }

  id = StarId { chart, edition, label }
  if @stars.get(id) is some(first) {
    if first.written is :link(_, _, _) {
      fail mistake("{label} is already linked, on line {first.line}.")
    }

    fail mistake("{label} is already on this chart, so line {first.line} is used.")
  }

  @stars[id] = StarLine { line, written }
}

fn Draft.read_line(edit self, content: Str, is_numbered: Bool, line: Int) {
  (first_word, name) = split_heading(content)
  match first_word {
    "chart" | "star" => @begin_chart(name, is_numbered, line)
    "edition" => @begin_edition(name, line)
    else => @add_star(content, line)
  }
}

// The label that each edition has linked to each star.
type Linked = Map<(Text, StarId), Text>

spec fn Draft.can_be_named(self, id: StarId) -> Bool {
  not id.edition.is_empty() and @stars.get(id)?.written is some(:magnitudes(_, _))
}

// The star has the magnitudes on its own line, or on the one that it's linked to.
spec fn Draft.gives(self, star: ChartStar) -> Bool {
  some(:magnitudes(charted, revised)) = @stars.get(star.source())?.written else return false
  link = star.link else return star.charted == charted and star.revised == revised
  @can_be_named(link.to)
    and not @can_be_named(star.id)
    and link.to.chart == star.id.chart
    and link.to.edition != star.id.edition
    and star.current() == (revised else charted)
    and (link.is_revision or star.charted == charted)
}

fn Draft.star_of(self, id: StarId, it: StarLine, linked: Linked) -> ChartStar {
  proved require @stars.get(id) == it
  claim if succeeds { result.id == id and @gives(result) } else { not @can_be_named(id) }

  if id.edition.is_empty() and @editions.has(id.chart) {
    fail mistake("The chart for {id.chart} has editions, so put an “edition” line above this.")
  }

  match it.written {
    :magnitudes(charted, revised) => ChartStar { id, line: it.line, charted, revised, link: none }
    :link(edition, label, own) => {
      to = StarId { chart: id.chart, edition, label }
      (charted, revised) = @magnitudes_for_link(id, to, linked)
      ChartStar {
        id,
        line: it.line,
        charted: own else charted,
        revised: if own is none { revised } else { some(revised else charted) },
        link: Link { to, is_revision: own is not none },
      }
    }
  }
}

fn Draft.magnitudes_for_link(
  self,
  from: StarId,
  to: StarId,
  linked: Linked,
) -> (Charted, Charted?) {
  if to.edition == from.edition {
    fail mistake("A link has to name a star on another edition.")
  }

  named = @stars.get(to)
    else fail mistake("The chart for {to.chart} has no star {to.label} on edition {to.edition}.")
  :magnitudes(charted, revised) = named.written else fail mistake(
    "{to.edition} {to.label} is itself linked. Name a star that has its own magnitude."
  )

  if linked.get((from.edition, to)) is some(first) {
    fail mistake("{first} is already the same as {to.edition} {to.label}, on this edition.")
  }

  (charted, revised)
}

fn Draft.finish(self, unread: List<Problem>) -> Charts {
  var stars = List<ChartStar>(), problems = unread, linked = Linked()
  for id, it in @stars {
    invariant stars.all_distinct(star => star.id)
    invariant every star in stars { not _rest.has(star.id) and @gives(star) }
    invariant every other, _ in @stars {
      _rest.has(other) or not @can_be_named(other) or any star in stars { star.id == other }
    }

    star = @star_of(id, it, linked) catch e {
      problems.push(Problem { line: it.line, message: e.message })
      continue
    }

    if star.link is some(link) { linked[(id.edition, link.to)] = id.label }
    stars.push(star)
  }

  Charts { stars, editions: @editions, problems: problems.sorted_by(it => it.line) }
}

pub fn read_charts(text: Str) -> Charts {
  var draft = Draft {}, problems = List<Problem>()
  for index, written in text.split('\n').list() {
    (content, _) = split_remark(written)
    if content.is_empty() { continue }
    draft.read_line(content, is_cut_at_number(written), index + 1) catch e {
      problems.push(Problem { line: index + 1, message: e.message })
    }
  }

  draft.finish(problems)
}

// Writes a star's line again, and keeps its label and its remark.
fn with_star(text: Str, star: ChartStar, says: Str) -> Text {
  (_, remark) = split_remark(line_at(text, star.line))
  var line = "{star.id.label} {says}"
  if not remark.is_empty() { line.add("  # {remark}") }
  with_line(text, star.line, line)
}

// A linked star is revised on the line that it names. With none, the star goes back to its charted
// magnitude, which undoes a link that was made as a revision.
pub fn with_revision(text: Str, id: StarId, revised: Charted?) -> Text {
  stars = read_charts(text).stars
  chosen = stars.first_where(it => it.id == id) else return text
  if revised is none and chosen.link is some(link) and link.is_revision {
    return with_star(text, chosen, "{chosen.charted}")
  }

  star = stars.first_where(it => it.id == chosen.source()) else panic("a link names a charted star")
  if revised is some(magnitude) and magnitude != star.charted {
    with_star(text, star, "{star.charted} -> {magnitude}")
  } else {
    with_star(text, star, "{star.charted}")
  }
}

// Makes each revised magnitude the charted one, so that the next revision is compared with it. A
// link stays a link.
pub fn with_revisions_settled(text: Str) -> Text {
  var settled = Text(text)
  for star in read_charts(text).stars {
    if star.link is some(link) {
      if link.is_revision { settled = with_star(settled, star, link.text()) }
    } else if star.revised is some(magnitude) {
      settled = with_star(settled, star, "{magnitude}")
    }
  }

  settled
}

// A chart lists the comparison stars around one variable, and may have several editions. A revision
// is written beside the old magnitude, as in "B 6.4 -> 6.55", so the page can show what it changes.
import ./lines { is_one_word, line_at, runs_into_heading, split_heading, split_remark, with_line }
import ./magnitudes { Charted, read_magnitude }
import ./mistakes { Problem, below_unread_line, mistake, no_edition_name }
import ./shorthand { is_label }

// Every edition of every chart has its own A and B. An edition with no name is "".
pub data StarId { chart: Text, edition: Text, label: Text }

pub data ChartStar { id: StarId, key line: Int, charted: Charted, revised: Charted? }

pub fn ChartStar.current(self) -> Charted { @revised else @charted }

pub type Catalog = Map<StarId, Charted>

// The names of each variable's editions, in the order that they were begun. One that has no stars
// counts too, since notes may have been made with it.
pub type Editions = Map<Text, List<Text>>

pub type Charts {
  pub readonly stars: List<ChartStar>,
  pub readonly editions: Editions,
  pub readonly problems: List<Problem>,
}
  // No star has two magnitudes.
  claim @stars.all_distinct(star => star.id)

pub spec fn Charts.lists(self, id: StarId) -> Bool {
  any star in @stars { star.id == id }
}

// The two catalogs have the charts' stars and no others, before their revisions and after.
pub spec fn Charts.are_listed_in(self, charted: Catalog, revised: Catalog) -> Bool {
  (every id: StarId {
    charted.has(id) == @lists(id) and revised.has(id) == @lists(id)
  })
    and every star in @stars {
      charted.get(star.id) == star.charted
        and revised.get(star.id) == (star.revised else star.charted)
    }
}

// The variables that have a chart, in the order that they were written.
pub fn Charts.variables(self) -> List<Text> {
  claim result.all_distinct(name => name)
  claim every star in @stars { result.has(star.id.chart) }

  Set.of(@stars.map(star => star.id.chart)).keys()
}

pub fn Charts.editions_of(self, chart: Str) -> [Text] { @editions.get(chart) else [] }

pub fn Charts.as_charted(self) -> Catalog {
  claim every id: StarId { result.has(id) == @lists(id) }
  claim every star in @stars { result.get(star.id) == star.charted }

  Map.of(@stars, star => (star.id, star.charted))
}

pub fn Charts.as_revised(self) -> Catalog {
  claim every id: StarId { result.has(id) == @lists(id) }
  claim every star in @stars { result.get(star.id) == (star.revised else star.charted) }

  Map.of(@stars, star => (star.id, star.current()))
}

const heading_words: List<Text> = ["chart", "star", "edition"]
const how_to_write = "Write a label and its magnitude, like B 6.4 or B 6.4 -> 6.55."

const no_point =
  "A magnitude needs its point, like B 6.0. If this is a name, put “chart” before it."

fn magnitude_in(text: Str) -> Charted {
  read_magnitude(text.trim())
    else fail mistake("Write a magnitude with its point and up to two decimals, like 6.4.")
}

fn spaced(content: Str) -> Text {
  content.replace("=", " ").replace(",", " ").replace("→", "->")
}

fn read_star(chart: Str, edition: Str, content: Str, line: Int) -> ChartStar {
  (label, some(magnitudes)) = spaced(content).cut(' ') else fail mistake(how_to_write)

  // "edition=026.04" is a mistyped heading.
  if not is_label(label) or label.lower_ascii() == "edition" {
    fail mistake("A label is all letters or all digits, and can't be V.")
  }

  (charted, revised) = magnitudes.cut_text("->")
  ChartStar {
    id: StarId { chart, edition, label },
    line,
    charted: magnitude_in(charted),
    revised: if revised is some(text) { magnitude_in(text) } else { none },
  }
}

// A label and a whole number may be a star that has lost its point, or a name such as M 31.
fn may_be_name(content: Str) -> Bool {
  [label, number] = spaced(content).words().list() else return false
  (is_label(label) or label.char_count() == 1) and number.to_int() is not none
}

// An edition's name may have a point, so "editon 2011.5" isn't plainly a star.
fn resembles_edition(word: Str) -> Bool {
  word.size is 6..=8 and word.lower_ascii().bytes.count(letter => not "edition".has(letter)) <= 1
}

// Whether the line is plainly meant as a comparison star, and so not as a heading. It has a number
// with a point after its label, as in "B 6.456", an arrow between numbers, as in "AB 6 -> 7", or
// one letter and only short numbers, as in "B 6,4". It can't be a name, or run into a heading.
fn is_meant_as_star(content: Str) -> Bool {
  if may_be_name(content) or heading_words.any(it => runs_into_heading(content, it)) {
    return false
  }

  words = spaced(content).replace("->", " ").words().list().map(word => Text(word))
  label = words.first() else return false
  if resembles_edition(label) { return false }
  if words.get(1) is some(word) and word.has('.') and word.to_float() is not none { return true }
  is_revision = words.size == 3 and spaced(content).contains("->")
  if is_revision and words[1..].all(it => it.to_float() is not none) { return true }
  label.char_count() == 1 and words[1..].all(it => it.size <= 3 and it.to_int() is not none)
}

fn advice(content: Str) -> Str {
  if resembles_edition(spaced(content).cut(' ').0) {
    no_edition_name
  } else if may_be_name(content) {
    no_point
  } else {
    "This isn't a heading like “chart R Leo”, or a star like B 6.4 or B 6.4 -> 6.55."
  }
}

// What the lines so far have said about whose stars follow.
type Heading = missing | chart(name: Text, edition: Text) | unread(line: Int)

// The lines that have been read. Whether a star can be used depends on those below it too.
data Draft {
  heading: Heading = :missing,
  editions: Editions = Map(),
  stars: Map<StarId, ChartStar> = Map(),
}

fn Heading.chart_and_edition(self) -> (Text, Text) {
  match self {
    :chart(name, edition) => (name, edition)
    :unread(at) => fail below_unread_line(at)
    :missing => fail mistake("Put a line such as “chart R Leo” above this.")
  }
}

fn Draft.begin_chart(edit self, name: Str, line: Int) {
  if name.is_empty() {
    @heading = :unread(line)
    fail mistake("Name the chart's variable, like “chart R Leo”.")
  }

  @heading = :chart(name, "")
}

fn Draft.begin_edition(edit self, name: Str, line: Int) {
  (chart, _) = @heading.chart_and_edition()
  if not is_one_word(name) {
    @heading = :unread(line)
    fail mistake(no_edition_name)
  }

  @heading = :chart(chart, name)
  edit names = @editions.get_or_insert(chart, [])
  if not names.has(name) { names.push(name) }
}

fn Draft.add_star(edit self, content: Str, line: Int) {
  (chart, edition) = @heading.chart_and_edition()
  star = read_star(chart, edition, content, line) catch e {
    if is_meant_as_star(content) { fail e }

    // This may be a mistyped heading, and the stars under it mustn't join the chart above.
    @heading = :unread(line)
    fail mistake(advice(content))
  }

  if @stars.get(star.id) is some(first) {
    fail mistake("{star.id.label} is already on this chart, so line {first.line} is used.")
  }

  @stars[star.id] = star
}

fn Draft.read_line(edit self, content: Str, line: Int) {
  (first_word, name) = split_heading(content)
  match first_word {
    "chart" | "star" => @begin_chart(name, line)
    "edition" => @begin_edition(name, line)
    else => @add_star(content, line)
  }
}

fn Draft.finish(self, unread: List<Problem>) -> Charts {
  var stars = List<ChartStar>(), problems = unread
  for id, star in @stars {
    if id.edition.is_empty() and @editions.has(id.chart) {
      message = "The chart for {id.chart} has editions, so put an “edition” line above this."
      problems.push(Problem { line: star.line, message })
    } else {
      stars.push(ChartStar { ..star, id })
    }
  }

  Charts { stars, editions: @editions, problems: problems.sorted_by(it => it.line) }
}

pub fn read_charts(text: Str) -> Charts {
  var draft = Draft {}, problems = List<Problem>()
  for index, written in text.split('\n').list() {
    (content, _) = split_remark(written)
    if content.is_empty() { continue }
    draft.read_line(content, index + 1) catch e {
      problems.push(Problem { line: index + 1, message: e.message })
    }
  }

  draft.finish(problems)
}

// Writes a star's line again, and keeps its remark.
fn with_star(text: Str, star: ChartStar) -> Text {
  (_, remark) = split_remark(line_at(text, star.line))
  var line = "{star.id.label} {star.charted}"
  if star.revised is some(revised) and revised != star.charted { line.add(" -> {revised}") }
  if not remark.is_empty() { line.add("  # {remark}") }
  with_line(text, star.line, line)
}

// With none, the star goes back to its charted magnitude.
pub fn with_revision(text: Str, id: StarId, revised: Charted?) -> Text {
  star = read_charts(text).stars.first_where(it => it.id == id) else return text
  with_star(text, ChartStar { ..star, revised })
}

// Makes each revised magnitude the charted one, so that the next revision is compared with it.
pub fn with_revisions_settled(text: Str) -> Text {
  var settled = Text(text)
  for star in read_charts(text).stars {
    if star.revised is some(charted) {
      settled = with_star(settled, ChartStar { ..star, charted, revised: none })
    }
  }

  settled
}

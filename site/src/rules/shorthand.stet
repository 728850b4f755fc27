// The shorthand in which an observer compares the variable, V, with the stars on a chart.
import ./clocks { Pass }
import ./magnitudes { Steps }
import ./mistakes { mistake }

pub data Bracket { first: Text, before: Steps, after: Steps, second: Text } where before + after > 0

pub type Tenths = Int where -99 <= it <= 99

pub type Comparison =
  | between(Bracket)                     // A 2 V 3 B
  | offset(label: Text, tenths: Tenths)  // A+2, B-1 or V = C
  | fainter_than(label: Text)            // <E

// The comparison stars that it rests on.
pub fn Comparison.labels(self) -> List<Text> {
  match self {
    :between(bracket) => [bracket.first, bracket.second]
    :offset(label, _) | :fainter_than(label) => [label]
  }
}

pub fn Comparison.text(self) -> Text {
  match self {
    :between(it) => "{it.first} {it.before} V {it.after} {it.second}"
    :offset(label, 0) => "V = {label}"
    :offset(label, tenths) => if tenths > 0 { "{label}+{tenths}" } else { "{label}{tenths}" }
    :fainter_than(label) => "<{label}"
  }
}

type Kind = letter | digit | sign | gap

table kind_of(char: Char) -> Kind {
  ' ' or '\t' or '(' or ')' => :gap
  '0'..='9'                 => :digit
  'a'..='z' or 'A'..='Z'    => :letter
  'Α'..='ω'                 => :letter
  else                      => :sign
}

// Letters and digits part by themselves, so A2V3B, A(2)V(3)B and A 2 V 3 B are all the same.
fn tokens(text: Str) -> List<Text> {
  var found = List<Text>(), previous = Kind.gap
  for char in text.chars {
    kind = kind_of(char)
    if kind != :gap {
      if kind != previous or kind == :sign { found.push("") }
      found[found.size - 1].push_char(char)
    }

    previous = kind
  }

  found
}

// A label is all letters or all digits, and V is kept for the variable.
pub fn is_label(text: Str) -> Bool {
  is_all = text.chars.all(char => kind_of(char) == :letter)
    or text.chars.all(char => kind_of(char) == :digit)
  is_all and text is not ("" | "V" | "v")
}

fn read_steps(text: Str) -> Steps {
  count = text.parse_digits(10) else fail mistake("“{text}” should be a number of steps.")
  Steps.of(count) else fail mistake("A note can have at most 99 steps on each side.")
}

fn read_bracket(first: Str, before: Steps, after: Steps, second: Str) -> Bracket {
  if before + after == 0 { fail mistake("One side of V needs at least one step.") }
  if first == second { fail mistake("V has to lie between two different stars.") }
  Bracket { first, before, after, second }
}

pub fn read_comparison(text: Str) -> Comparison {
  // Some observers write “fainter than” as a parenthesis that isn't closed, so it can't be dropped.
  if text.bytes.count(it => it == '(') > text.bytes.count(it => it == ')') {
    fail mistake(advice(text))
  }

  parts = tokens(text)
  comparison: Comparison = match parts {
    [first, before, "V" | "v", after, second] =>
      :between(read_bracket(first, read_steps(before), read_steps(after), second))
    ["=", label] | ["V" | "v", "=", label] => :offset(label, 0)
    [label, "+", steps] => :offset(label, read_steps(steps))
    [label, "-", steps] => :offset(label, -read_steps(steps))
    ["<" | "[", label] | ["V" | "v", "<", label] | ["fainter", "than", label] =>
      :fainter_than(label)
    else => fail mistake(advice(text))
  }

  if not comparison.labels().all(label => is_label(label)) { fail mistake(advice(text)) }
  comparison
}

const separators = ascii_set(",;")

pub fn parts_of(text: Str) -> List<Str> { text.split_in(separators) }

pub const late_name = "A time, or a name such as “Mira:”, comes only before the first estimate."

pub spec fn is_read_as(part: Str, comparison: Comparison) -> Bool {
  if read_comparison(part) returns found { found == comparison } else { false }
}

// A line's estimates, in the order written. If one can't be read, none is.
pub fn read_comparisons(text: Str) -> List<Comparison> {
  claim if succeeds {
    result.size == parts_of(text).size
      and every at, part in parts_of(text) { is_read_as(part, result[at]) }
  }

  parts = parts_of(text)
  var comparisons = List<Comparison>()
  for at, part in parts {
    if parts.size > 1 and part.is_blank() {
      fail mistake("A comma or a semicolon needs an estimate on each side.")
    }

    if at > 0 and part.has(':') { fail mistake(late_name) }
    comparisons.push(read_comparison(part))
  }

  comparisons
}

pub fn are_estimates(text: Str) -> Bool {
  _ = read_comparisons(text) catch _ { return false }
  true
}

// After a note's time come perhaps "first" or "second", perhaps "R Leo:", and then the estimates.
pub fn star_and_estimates(words: [Str]) -> (Text?, Text) {
  has_pass = Pass.from_name(words.first() else "") is not none
  rest = words[Int(has_pass)..].join(" ")
  (star, some(estimates)) = rest.cut(':') else return (none, rest)
  (Text(star.trim()), Text(estimates))
}

// Whether what was taken for a variable's name has an estimate before a comma, as "=A, Mira" has.
pub fn begins_with_estimate(name: Str) -> Bool {
  (first, some(_)) = name.cut_in(separators) else return false
  _ = read_comparison(first) catch _ { return false }
  true
}

fn advice(text: Str) -> Str {
  if text.has('>') {
    "“Brighter than” gives no magnitude. For a star too faint to see, write <E."
  } else {
    "Write the estimate like A 2 V 3 B, V = C, B+2 or <E."
  }
}

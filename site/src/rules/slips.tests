import ./lines { line_at, with_line }

// Every way to mistype a line by one key, and the line with its first word left off.
pub fn slips_of(line: Str) -> List<Text> {
  var slips: List<Text> = [Text(line.cut(' ').1 else "")]
  for at in 0..=line.size {
    (before, after) = (line[..at], line[at..])
    if after.size >= 1 { slips.push(before + after[1..]) }
    if after.size >= 2 { slips.push("{before}{after[1..2]}{after[..1]}{after[2..]}") }
    for key in ["s", "d", "x", "0", "5", " ", ":", ".", ",", "-", "="] {
      slips.push("{before}{key}{after}")
      if after.size >= 1 { slips.push("{before}{key}{after[1..]}") }
    }
  }

  slips
}

// Joins a line to the next, and leaves a blank so that the rest keep their numbers.
pub fn run_together(text: Str, number: Int, gap: Str) -> Text {
  joined = "{line_at(text, number)}{gap}{line_at(text, number + 1)}"
  with_line(with_line(text, number, joined), number + 1, "")
}

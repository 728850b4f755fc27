fn refusal(text: Str) -> Text {
  _ = read_comparisons(text) catch e { return e.message }
  "accepted"
}

test "spaces and parentheses make no difference" {
  written = each("A 2 V 3 B", "A2V3B", "A(2)V(3)B", " A 2v3\tB ")
  expect read_comparison(written)
    == :between(Bracket { first: "A", before: 2, after: 3, second: "B" })
}

expect read_comparison("64(1)V(2)71").text() == "64 1 V 2 71"
expect read_comparison("γ1V4ζ").text() == "γ 1 V 4 ζ"
expect read_comparison(each("=C", "V = C", "C+0")) == :offset("C", 0)
expect read_comparison("B+2") == :offset("B", 2)
expect read_comparison("B - 1") == :offset("B", -1)
expect read_comparison(each("<E", "V < E", "[E", "fainter than E")) == :fainter_than("E")

expect refusal("A 0 V 0 B") == "One side of V needs at least one step."
expect refusal("A 1 V 2 A") == "V has to lie between two different stars."
expect refusal("A 100 V 2 B") == "A note can have at most 99 steps on each side."
expect refusal("A x V 2 B") == "“x” should be a number of steps."
expect refusal(">A").starts_with("“Brighter than”")

expect read_comparisons(each("A2V3B, B-1, <C", "A(2)V(3)B;B-1;[C", "A 2 V 3 B ; B - 1 ,V < C"))
    .map(it => it.text())
  == ["A 2 V 3 B", "B-1", "<C"]

expect refusal(each("=A,", ", =A", "=A,,=B", "=A; ,=B", ",")).starts_with("A comma or a semicolon")
expect refusal(each("=A, Mira: =A", "=A; 21:50 =B")) == late_name
expect refusal("=A, >B").starts_with("“Brighter than”")

// Neither a decimal comma nor an open parenthesis is lost by parting the line.
expect refusal(each("A+2,5", "A 1,5 V 2 B", "A(1,5)V(2)B", "=A, (B+2", "A+1), (B+2"))
  .starts_with("Write the estimate")

expect refusal(each("", "A", "(E", "<V", "<?", "A 1.5 V 2 B", "A 2 V 3", "A 2 V 3 B C"))
  .starts_with("Write the estimate")

test "a comparison reads back as it was written" (before: Steps, after: Steps, tenths: Tenths) {
  label = each("A", "k", "105")
  var comparisons: List<Comparison> = [:offset(label, tenths), :fainter_than(label)]
  if before + after > 0 {
    comparisons.push(:between(Bracket { first: label, before, after, second: "12" }))
  }

  for comparison in comparisons { expect read_comparison(comparison.text()) == comparison }
}

test "no sign for fainter than gives a measurement" (before: Steps, after: Steps, tenths: Tenths) {
  sign = each("<", "[", "(", "≤", "V <", "V [", "V (", "fainter than ")
  label = each("A", "105")
  for rest in [
    "{label}", "={label}", Comparison.offset(label, tenths).text(), "{label}({tenths})",
    "{label} {before} V {after} B", "{label}({before})V({after})B",
  ] {
    comparison = read_comparison("{sign}{rest}") catch _ { continue }
    expect comparison == :fainter_than(label)
  }
}

fn tests_passed(text: Str) -> Text {
  answers = [
    ("shaped", is_shaped_as_time(text)),
    ("inside", has_time_inside(text)),
    ("roughly", is_roughly_a_time(text)),
    ("but for colon", is_time_but_for_colon(text)),
  ]
  answers.filter(it => it.1).map(it => it.0).join(", ")
}

test tests_passed {
  "21:40"            => "shaped, inside, roughly"
  "21:70"            => "shaped, inside, roughly"
  "9:40pm"           => "shaped, inside"
  "Mira22:00"        => "inside"
  "2024:03:10"       => "inside"
  "21:4"             => "roughly"
  "21.70"            => "roughly"
  "21.40"            => "roughly, but for colon"
  "21h40"            => "but for colon"
  "2140"             => "but for colon"
  "CSS081231:071126" => ""
}

expect has_time_inside(each("22:00", "Mira 9:05 =A", "Mira22:00=A", "a:b 1:234 2024-03-0922:00:0"))

expect not has_time_inside(
  each("", ":", ":00", "22:", "22:0", "22:000", "A:22", "22 :00", "22: 00")
)

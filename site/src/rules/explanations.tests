import ./charts { read_charts }
import ./fixtures { opening_with }
import ./notes { read_logbook }

fn note_of(line: Str, clock: Str = "UT") -> Note {
  read_logbook(opening_with(clock: clock, star: "Mira") + "2024-12-31 {line}").notes[0]
}

fn worked(estimate: Str) -> Text {
  arithmetic(note_of("21:00 {estimate}"), read_charts("chart Mira\nA 6.0\nB 7.2").as_revised())
}

expect worked("A2V3B") == "6.00 + 2/5 × 1.20 = 6.48"
expect worked("B1V3A") == "7.20 − 1/4 × 1.20 = 6.90"
expect worked("B-2") == "7.20 − 0.20 = 7.00" and worked("A+1") == "6.00 + 0.10 = 6.10"
expect worked("=B") == "As bright as B, which is 7.20"
expect worked("<B") == "Fainter than B, which is 7.20"

expect time_steps(note_of("18:00 =A").timing) == ["31 Dec 2024 18:00 UT", "JD 2460676.2500"]

expect time_steps(note_of("03:00 =A", clock: "Asia/Tokyo").timing) == [
  "03:00 on the night of 31 Dec",
  "1 Jan 2025 03:00 Asia/Tokyo",
  "31 Dec 2024 18:00 UT",
  "JD 2460676.2500",
]

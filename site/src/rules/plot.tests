// The plot itself is 800 by 300, and begins at midnight on 1 January 2024.
fn frame_of(days: F64) -> Frame {
  span = Span { from: 2_460_310.5, to: 2_460_310.5 + days }
  Frame { width: 880.0, height: 356.0, span, brightest: 5.5, faintest: 8.5 }
}

fn labeled(ticks: [Tick]) -> Text { ticks.map(it => "{it.label}@{it.at.to_fixed(0)}").join(", ") }

expect frame_of(100.0).y(5.5) == 28.0 and frame_of(100.0).y(7.0) == 178.0
expect frame_of(100.0).day_at(440.0) == 2_460_360.5 and frame_of(100.0).day_at(0.0) == 2_460_310.5

expect labeled(frame_of(100.0).magnitude_ticks()).starts_with("5.5@28, 6.0@78, 6.5@128")
expect labeled(frame_of(100.0).julian_ticks()).starts_with("2460320@116, 2460340@276")
expect labeled(frame_of(0.5).julian_ticks()).contains("2460310.6@200, 2460310.7@360")

expect labeled(frame_of(0.25).calendar_ticks()).starts_with("1 Jan 00:00@40, 1 Jan 01:00@173")
expect labeled(frame_of(8.0).calendar_ticks()).starts_with("1 Jan 2024@40, 2 Jan 2024@140")
expect labeled(frame_of(800.0).calendar_ticks()).starts_with("Jan 2024@40, Apr 2024@131")
expect labeled(frame_of(16_000.0).calendar_ticks()).starts_with("2025@58, 2030@150")

test "any span gets a few labels, and no two are alike" (doublings: u8, narrower: u8) {
  days = 0.04 * 1.1.pow(F64(doublings % 180))
  frame = Frame { ..frame_of(days), width: 320.0 + F64(narrower) * 6.0 }
  ticks = each(frame.julian_ticks(), frame.calendar_ticks())
  expect ticks.size <= 24 and Set.of(ticks.map(it => it.label)).size == ticks.size
}

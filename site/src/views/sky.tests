import test_tabs { css }
import ../helpers { click_dot, drawn_magnitudes, open_with, places }

with test_tabs

test "the curve draws the table's rows, with brighter ones higher and limits apart" {
  tab = open_with()
  expect tab.texts(css(".magnitude-tick")) == ["5.5", "6.0", "6.5", "7.0", "7.5", "8.0", "JD"]
  expect drawn_magnitudes(tab, ".dot") == "6.45 6.50 7.50 6.50 6.60"
  expect drawn_magnitudes(tab, ".doubt") == "7.50" and drawn_magnitudes(tab, ".limit") == "6.00"

  xs = places(tab, ".dot").map(place => place.0)
  days = xs.map(x => ((x - xs[2]) / (xs[3] - xs[2]) * 2.0).to_fixed(1))
  expect days == ["-4.0", "-1.9", "0.0", "2.0", "6.0"]

  tab.click("Mira")
  expect places(tab, ".dot").size == 1 and tab.texts(css(".level")) == ["B"]
}

test "a drag zooms in, unless it's interrupted" {
  tab = open_with()
  xs = places(tab, ".dot").map(place => place.0)
  tab.point_at(css(".drawing"), xs[3] + 20.0, 60.0)
  tab.pointer_down()
  tab.point_at(css(".drawing"), xs[2] - 20.0, 60.0)
  expect tab.is_visible(css(".band"))

  is_interrupted = each(false, true)
  if is_interrupted { tab.press("escape") }
  tab.pointer_up()
  expect tab.count(css(".band")) == 0
  expect places(tab, ".dot").size == if is_interrupted { 5 } else { 2 }

  if not is_interrupted { tab.click("Show all") }
  expect places(tab, ".dot").size == 5 and tab.is_disabled("Show all")
}

test "points are chosen by a click or the arrows, and stay in view" {
  tab = open_with()
  click_dot(tab, 2)
  expect drawn_magnitudes(tab, ".reticle") == "7.50"
  tab.press("right")
  expect drawn_magnitudes(tab, ".reticle") == "6.50"

  for _ in 0..2 { tab.click("Zoom in") }
  for _ in 0..5 { tab.press_in(css(".drawing"), "left") }
  expect places(tab, ".dot").size == 1 and tab.is_visible(css(".reticle"))
}

test "an empty notebook says where to begin" {
  expect open_with(notes: "", charts: "").has_text(css(".sky"), "Add a chart")
  expect open_with(notes: "").has_text(css(".sky"), "No notes of R Leo yet.")
}

test "the pointer names the point that it's near, and the key names the observers" {
  tab = open_with()
  (x, y) = places(tab, ".limit")[0]
  tab.point_at(css(".drawing"), x, y + 5.0)
  expect tab.texts(css(".callout")) == ["<6.00 · 2024-03-09 21:00 UT · ABC"]
  tab.point_at(css(".drawing"), x, y + 40.0)
  expect tab.count(css(".callout")) == 0 and tab.texts(css(".key li"))[0] == "●ABC"
}

test "each axis has its labels at their own dates" {
  tab = open_with()
  xs = places(tab, ".dot").map(place => place.0)
  x_of_fourth = tab.attribute(css(".date-tick", text: "4 Mar 2024"), "x")?.to_float() else 0.0
  x_of_day = tab.attribute(css(".date-tick", text: "2460374"), "x")?.to_float() else 0.0

  // The second dot is at midnight on 4 March, which is JD 2460373.5, and the next two are two days
  // apart.
  expect (x_of_fourth - xs[1]).abs() < 0.5
  expect (x_of_day - xs[1] - (xs[3] - xs[2]) / 4.0).abs() < 0.5
}

test "a touch that's interrupted leaves no zoom half made" {
  tab = open_with()
  tab.finger_down(css(".drawing"), 200.0, 60.0)
  tab.finger_move(css(".drawing"), 400.0, 60.0)
  expect tab.is_visible(css(".band"))
  tab.cancel_touch()
  expect tab.count(css(".band")) == 0 and tab.is_disabled("Show all")
}

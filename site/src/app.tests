import test_tabs { css, role }
import ./helpers { gap, on_sheet, open_page, place_of }
import ./vector { Vector }

with test_tabs

test "the page opens with the old Sun in the middle, and the planets at arm's length" {
  tab = open_page()
  expect place_of(tab, "#axle") == Vector {} and tab.count(css("#axle .crown")) == 1
  expect tab.texts(role(:timer)) == ["Bell in 15 s"]

  // Bombast began 108° round, and 25 s at two turns in 37 s add 486.49°.
  expect place_of(tab, on_sheet("bombast")) == Vector { x: -104.56, y: -146.52 }
  expect gap(tab, "#axle", on_sheet("rime")).is_near(250.0, 0.02)
}

test "nothing that's pressed in any order breaks the page" {
  set_time_limit(5m)
  open_page().run_random_steps(40)
}

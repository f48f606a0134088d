import test_tabs { css, role, wait }
import ./helpers { forecast, gap, on_sheet, open_page, place_of }
import ./vector { Vector }

with test_tabs

test "the page opens with the old Sun in the middle, and the planets at arm's length" {
  tab = open_page()
  expect place_of(tab, "#axle") == Vector {} and tab.count(css("#axle .crown")) == 1
  expect tab.texts(role(:timer)) == ["Bell in 15 s"]

  // Bombast began 108° round, and 25 s at two turns in 37 s add 486.49°.
  expect place_of(tab, on_sheet("bombast")) == Vector { x: -104.56, y: -146.52 }
  expect gap(tab, "#axle", on_sheet("rime")).is_near(250.0, 0.02)
}

test "README's first election works as shown, whenever Pause is pressed in time" {
  set_time_limit(2m)
  tab = open_page()
  (delay, timer) = each((0s, "Bell in 15 s"), (3s, "Bell in 12 s"), (5.75s, "Bell in 10 s"))
  wait(delay)
  tab.click("Pause")
  expect tab.texts(css("[role=timer], [aria-selected=true], .forecast b"))
    == [timer, "Rime", "Bombast"]
  tab.type("Arm", "90")
  tab.click("Nudge clockwise")
  expect forecast(tab).starts_with("Rime wins")
  tab.click("Run")
  wait(19s - delay)
  expect place_of(tab, on_sheet("rime")) == Vector {}
  tab.click("See the count")
  expect tab.texts(css(".count h2")) == ["Rime's count"]
}

test "nothing that's pressed in any order breaks the page" {
  set_time_limit(5m)
  open_page().run_random_steps(40)
}

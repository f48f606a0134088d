import test_tabs { css, wait }
import ./helpers {
  arrows, gap, hurry_to_bell, in_pencil, moment, on_sheet, open_page, place_of, places,
  point_at_place, set_all_in_step, slide_to,
}
import ./vector { Vector }

with test_tabs

test "the real planets stay put, and later reach the places that were penciled" {
  tab = open_page()
  present = places(tab, ".candidate")
  tab.click("Rehearse")
  for planet in Planet.all {
    expect tab.texts(css("{in_pencil(planet.name)} text")) == [planet.title]
  }

  expect arrows(tab, ".pencil") == "vesper cinder bombast moss bombast duchess"
  at_bell = places(tab, ".pencil")
  slide_to(tab, 5s)
  earlier = places(tab, ".pencil")
  expect places(tab, ".candidate") == present
    and arrows(tab, ".pencil").ends_with("duchess rime duchess")
  slide_to(tab, 15s)
  expect places(tab, ".pencil") == present
  tab.click("Rehearse")
  expect tab.count(css(".pencil, .ballot, .rehearsing")) == 0
  wait(10s)
  expect places(tab, ".candidate") == earlier
  wait(5.25s)
  expect places(tab, ".candidate") == at_bell
}

test "in a procession, the pencil ruler starts on the real one and ends in the middle" {
  tab = open_page()
  wait(16.25s)
  tab.click("Rehearse")
  slide_to(tab, 39s)
  bombast = place_of(tab, in_pencil("bombast"))
  expect places(tab, ".pencil") == places(tab, ".candidate")
  expect bombast.length().round() == 133.0
  for before_bell in [37s, 50ms, 0s] {
    slide_to(tab, before_bell)
    expect place_of(tab, in_pencil("bombast")) == Vector {}
  }
}

test "a new length has yet to move the real planet, but has moved the pencil one" {
  tab = open_page()
  tab.click("Rehearse")
  slide_to(tab, 5s)
  tab.type("Arm", "100")
  expect moment(tab) == "5.00 s before the bell"
  expect gap(tab, "#axle", on_sheet("rime")).is_near(250.0, 0.02)
  expect gap(tab, "#axle", in_pencil("rime")).is_near(100.0, 0.02)
}

test "an abstainer has no arrow, even one left from the bell that has just struck" {
  set_time_limit(2m)
  tab = open_page()
  set_all_in_step(tab, 250)
  hurry_to_bell(tab)
  expect tab.count(css(".ballot")) == 6
  tab.click("Rehearse")
  expect arrows(tab, ".pencil") == "rime - - - - cinder"
}

test "a pencil planet can't be dragged, but a real one can, even from under its pencil one" {
  set_time_limit(2m)
  tab = open_page()
  tab.click("Rehearse")
  for (before_bell, length) in [(5s, "250 mm"), (15s, "125 mm")] {
    slide_to(tab, before_bell)
    rime = place_of(tab, in_pencil("rime"))
    point_at_place(tab, rime)
    tab.pointer_down()
    point_at_place(tab, rime.times(0.5))
    tab.pointer_up()
    wait(2s)
    expect tab.texts(css("[role=timer], #length")) == ["Bell in 15 s", length]
  }

  slide_to(tab, 5s)
  expect gap(tab, "#axle", in_pencil("rime")).is_near(125.0, 0.02)
}

import test_tabs { css, role, wait }
import ./helpers { on_sheet, open_page, place_of, shown_setting }
import ./vector { Vector }

with test_tabs

test "the fixer says what it changed, and its planet wins" {
  set_time_limit(2m)
  tab = open_page()
  tab.click("Call the fixer for Rime")
  wait(100ms)
  expect tab.is_visible("Nobody saw a thing. Rime now has an arm of 85 mm.")
  expect shown_setting(tab) == ["12", "85 mm", "Counterclockwise"]
  tab.click("Call the fixer for Rime")
  wait(100ms)
  expect tab.is_visible("Rime is going to win already. The fixer keeps the fee.")
  wait(19s)
  expect place_of(tab, on_sheet("rime")) == Vector {}
}

test "the fixer's report is still shown after 7 s, and has gone after 10" {
  tab = open_page()
  tab.click("Pause")
  tab.click("Call the fixer for Rime")
  report = "Nobody saw a thing. Rime now has an arm of 85 mm."
  wait(7s)
  expect tab.is_visible(report)
  wait(3s)
  expect not tab.is_visible(report)
}

test "each change that the fixer reports is made, to the rivals' arms too" {
  set_time_limit(2m)
  tab = open_page()
  wait(12s)
  tab.click("Call the fixer for Rime")
  wait(100ms)
  report = [
    "Nobody saw a thing.",
    "Cinder now has a gear of 28 teeth, an arm of 220 mm and its wheel reversed.",
    "Vesper now has a gear of 8 teeth and an arm of 60 mm.",
    "Rime now has a gear of 48 teeth, an arm of 190 mm and its wheel reversed.",
  ]
  expect tab.is_visible(report.join(" "))
  settings = Planet.all.map(planet => {
    tab.click(role(:tab, planet.title))
    shown_setting(tab).join(", ")
  })

  expect settings == [
    "28, 220 mm, Clockwise",
    "8, 60 mm, Clockwise",
    "28, 145 mm, Clockwise",
    "8, 180 mm, Clockwise",
    "32, 215 mm, Counterclockwise",
    "48, 190 mm, Clockwise",
  ]
  expect tab.texts(css(".forecast b")) == ["Rime"]
  wait(3.5s)
  expect tab.texts(css(".ruler")) == ["Rime"]
}

test "the clock stands still while the fixer works, and then goes on" {
  set_time_limit(2m)
  tab = open_page()
  wait(15.25s)

  // Moss needs the longest search. Even that takes only 4 ms of a test's time, so frames have to
  // come quickly to fall within it.
  tab.click(role(:tab, "Moss"))
  tab.set_frame_rate(1000)
  wait(260ms)
  if each(false, true) { tab.click("Hurry") }
  tab.click("Call the fixer for Moss")
  place = place_of(tab, on_sheet("vesper"))
  var frames = 0
  while tab.is_visible("The fixer has stopped the clock…") {
    expect place_of(tab, on_sheet("vesper")) == place
    wait(1ms)
    frames += 1
  }

  expect frames >= 3 and tab.texts(css(".forecast b")) == ["Moss"]
  wait(10ms)
  expect place_of(tab, on_sheet("vesper")) != place
}

test "a fixer who's called too late changes nothing, and succeeds if asked again after the bell" {
  set_time_limit(2m)
  tab = open_page()
  wait(14.75s)
  tab.click("Call the fixer for Rime")
  wait(100ms)
  expect tab.is_visible("The fixer can't find a way in time. Ask again after the bell.")
  expect shown_setting(tab) == ["12", "250 mm", "Counterclockwise"]
  wait(6s)
  expect tab.texts(css(".ruler")) == ["Bombast"]
  tab.click("Call the fixer for Rime")
  tab.click("Hurry")
  wait(9s)
  expect tab.texts(css(".ruler")) == ["Rime"]
}

test "tinkering sends a busy fixer away, and the clock goes on" {
  set_time_limit(2m)
  tab = open_page()

  // Early in a term, the search is too long to be done in one go.
  wait(15.25s)
  tab.click("Call the fixer for Rime")
  expect tab.is_visible("The fixer has stopped the clock…")
  tab.click("Reverse")
  wait(2.5s)
  expect shown_setting(tab) == ["12", "250 mm", "Clockwise"] and tab.count(css(".toast")) == 0
  expect tab.texts(role(:timer)) == ["Bell in 38 s"]
}

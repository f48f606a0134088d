// Nudging from the page, and what it does to the sheet, the forecast, a rehearsal and the fixer.
import test_tabs { BrowserTab, becomes_true, css, role, wait }
import ./helpers {
  angle_of, board_in, forecast, gap, hurry_to_bell, in_pencil, moment, on_sheet, open_page,
  place_of, places, shown_setting, slide_to,
}
import ./vector { Vector }

with test_tabs

// From the old axle, in degrees clockwise from straight up. A rehearsal only agrees with the drawn
// axle while the old Sun rules.
fn bearing(tab: BrowserTab, selector: Str) -> Text {
  (axle, place) = (place_of(tab, "#axle"), place_of(tab, selector))
  (place.x - axle.x).atan2(axle.y - place.y).to_degrees().floor_mod(360.0).to_fixed(1)
}

fn verdict(tab: BrowserTab) -> Text {
  tab.click("See the count")
  tab.texts(css(".verdict"))[0]
}

test "a nudge shows in an open rehearsal, and lasts from one bell to the next" {
  set_time_limit(2m)
  tab = open_page()
  tab.click("Rehearse")
  others = places(tab, ".pencil")[..5]
  expect bearing(tab, in_pencil("rime")) == "326.4"
  tab.click("Nudge clockwise")
  expect bearing(tab, in_pencil("rime")) == "356.4" and places(tab, ".pencil")[..5] == others
  expect gap(tab, "#axle", in_pencil("rime")).is_near(250.0, 0.02)
  lane = tab.attribute(css("[data-lane=duchess] svg"), "aria-label") else ""
  expect lane.ends_with(", 0.35 s before the bell to At the bell")
  expect forecast(tab).starts_with("Bombast wins")
  expect shown_setting(tab) == ["12", "250 mm", "Counterclockwise"]
  tab.click("Rehearse")
  for degrees in ["356.4", "268.9"] {
    hurry_to_bell(tab)
    expect bearing(tab, on_sheet("rime")) == degrees
  }
}

test "a nudge just before the bell is cut short by it, and finished in the next term" {
  set_time_limit(2m)
  tab = open_page()
  wait(14.5s)
  tab.set_frame_rate(20)
  expect becomes_true(1s, () => angle_of(tab, ".hand") == 359.1)
  tab.click("Rehearse")
  expect tab.attribute("Moment to rehearse", "max") == "2"
  expect bearing(tab, in_pencil("rime")) == "326.4"
  tab.click("Nudge clockwise")
  expect bearing(tab, in_pencil("rime")) == "338.4"
  tab.set_frame_rate(4)
  tab.click("Rehearse")
  wait(1s)
  expect tab.texts(css(".ruler")) == ["Bombast"]
  hurry_to_bell(tab)
  expect tab.texts(css(".ruler")) == ["Cinder"] and bearing(tab, on_sheet("rime")) == "268.9"
}

test "two nudges by the key, against its wheel, win Vesper the election" {
  tab = open_page()
  tab.click("Pause")
  tab.click(role(:tab, "Vesper"))
  expect forecast(tab).starts_with("Bombast wins")
  for _ in 0..2 { tab.press("x") }
  expect forecast(tab).starts_with("Vesper wins")
  tab.click("Run")
  wait(15.25s)
  expect bearing(tab, on_sheet("vesper")) == "20.3"
  expect verdict(tab) == "Vesper won on votes, with Cinder's and Moss's."
}

test "opposite nudges cancel, and leave the count of an untouched page" {
  tab = open_page()
  tab.click("Pause")
  tab.click(role(:tab, "Moss"))
  for _ in 0..2 { tab.click("Nudge clockwise") }
  expect forecast(tab) == "Moss wins with 2 votes, on a tie-break."
  for _ in 0..2 { tab.click("Nudge counterclockwise") }
  tab.click("Run")
  wait(15.25s)
  expect verdict(tab).starts_with("Bombast won")
  expect tab.texts(css(".count .sums td")).join(" ") == "107 155 181 140 76 33"
}

test "an arm can be nudged while it's sliding" {
  set_time_limit(2m)
  tab = open_page()
  tab.click("28 teeth")
  tab.type("Arm", "200")
  tab.click("Reverse")
  expect forecast(tab).starts_with("Bombast wins")
  for _ in 0..2 { tab.click("Nudge counterclockwise") }
  wait(15.25s)
  expect bearing(tab, on_sheet("rime")) == "285.9"
  expect verdict(tab) == "Rime won on votes, with Moss's, Bombast's and Duchess's."
}

test "a nudged ruler stays in the very middle" {
  set_time_limit(2m)
  tab = open_page()
  wait(25.25s)
  expect tab.texts(css("[role=timer], .ruler")) == ["Bell in 30 s", "Bombast"]
  tab.click(role(:tab, "Bombast"))
  tab.press("c")
  for _ in 0..121 {
    expect place_of(tab, on_sheet("bombast")) == Vector {}
    wait(250ms)
  }

  expect bearing(tab, on_sheet("bombast")) == "344.8"
  said = verdict(tab)
  expect said.starts_with("Moss tied with") and said.contains("won on goodwill")
  expect tab.texts(css(".count .votes td")).join(" ") == "1 1 1 1 1 1"
}

test "Unrig takes back no nudge, and the fixer allows for them" {
  tab = open_page()
  tab.click("Pause")
  for _ in 0..3 { tab.click("Nudge clockwise") }
  tab.click("48 teeth")
  tab.click("Unrig")
  expect shown_setting(tab)[0] == "12" and forecast(tab).starts_with("Moss wins")
  tab.click("Rehearse")
  expect bearing(tab, in_pencil("rime")) == "56.4"
  tab.click("Rehearse")
  tab.click("Call the fixer for Rime")
  wait(100ms)
  expect tab.is_visible("Nobody saw a thing. Rime now has an arm of 85 mm.")
  tab.click("Run")
  wait(15.25s)
  expect tab.texts(css(".ruler")) == ["Rime"] and bearing(tab, on_sheet("rime")) == "56.4"
}

test "no press is lost and the pace is kept, whether running, hurried, paused or rehearsing" {
  set_time_limit(2m)
  tab = open_page()
  key = each("", "h", "p", "e")
  if key != "" { tab.press(key) }
  clock = tab.texts(css(".clock button[aria-pressed=true], .clock .waiting"))
  for _ in 0..3 {
    for _ in 0..9 { tab.press("c") }
    tab.click("Nudge counterclockwise")
    wait(250ms)
  }

  tab.press("c")
  expect tab.texts(css(".clock button[aria-pressed=true], .clock .waiting")) == clock
  if key == "e" { tab.press(key) }
  if key == "h" { tab.press(key) }
  hurry_to_bell(tab)

  // The 25 that are left come to two turns and 30°.
  expect bearing(tab, on_sheet("rime")) == "356.4"
}

test "a nudge leaves the slider and the real planets where they are" {
  tab = open_page()
  present = places(tab, ".candidate")
  tab.click("Rehearse")
  slide_to(tab, 5s)
  board = board_in(tab, ".hustings")
  tab.press("c")
  expect moment(tab) == "5.00 s before the bell"
  expect board_in(tab, ".hustings") != board and places(tab, ".candidate") == present
  tab.press("x")
  expect board_in(tab, ".hustings") == board
}

test "while the clock is held, an outline shows where the planet is bound, and then it swings there" {
  tab = open_page()
  tab.click("Pause")
  expect tab.count(css(".destination")) == 0 and bearing(tab, on_sheet("rime")) == "44.3"
  for (keys, degrees, arc) in [("c", 30.0, "1 216.5 125.0"), ("x x x", 300.0, "0 125.0 -216.5")] {
    for key in keys.words() { tab.press(key) }
    expect angle_of(tab, ".arm[data-planet=rime] .destination") == degrees
    expect (tab.attribute(css(".swing"), "d") else "").ends_with(arc)
  }

  // In each quarter of a second, its gear turns it 7.3° and a nudge 30°.
  tab.click("Run")
  for degrees in ["44.3", "7.0", "329.7", "322.4"] {
    expect bearing(tab, on_sheet("rime")) == degrees
    wait(250ms)
  }

  expect tab.count(css(".destination, .swing")) == 0
}

test "a nudge sends a busy fixer away without a word, even if it's taken straight back" {
  set_time_limit(2m)
  tab = open_page()
  wait(15.25s)
  tab.click("Call the fixer for Rime")
  expect tab.is_visible("The fixer has stopped the clock…")
  tab.press("c")
  if each(false, true) { tab.press("x") }
  wait(2.5s)
  expect shown_setting(tab) == ["12", "250 mm", "Counterclockwise"]
  expect tab.count(css(".toast")) == 0 and tab.texts(role(:timer)) == ["Bell in 38 s"]
}

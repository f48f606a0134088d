import test_tabs { BrowserTab, css, role, wait }
import ./helpers { angle_of, gap, number_in, on_sheet, open_page, place_of, shown_setting }
import ./vector { Vector }

with test_tabs

// How many degrees clockwise an arm turns in the next second.
fn turn_in_a_second(tab: BrowserTab, planet: Str) -> F64 {
  arm = ".arm[data-planet={planet}]"
  before = angle_of(tab, arm)
  wait(1s)
  (angle_of(tab, arm) - before + 180.0).floor_mod(360.0) - 180.0
}

test "a gear with twice the teeth turns the arm twice as fast" {
  tab = open_page()
  expect turn_in_a_second(tab, "rime").is_near(-29.19, 0.02)
  tab.click("20 teeth")
  expect turn_in_a_second(tab, "rime").is_near(-48.65, 0.02)
  tab.click("40 teeth")
  expect turn_in_a_second(tab, "rime").is_near(-97.3, 0.02)
  expect tab.attribute(css(".train[data-planet=rime] > :last-child path"), "data-teeth") == "40"
}

test "reversing a wheel twice sends it the way that it was going" {
  tab = open_page()
  tab.click("Reverse")
  expect turn_in_a_second(tab, "rime").is_near(29.19, 0.02) and tab.is_visible("Clockwise")
  tab.click("Reverse")
  expect turn_in_a_second(tab, "rime").is_near(-29.19, 0.02) and tab.is_visible("Counterclockwise")
}

test "an arm slides to its new length without a jump" {
  tab = open_page()
  tab.type("Arm", "100")
  expect number_in(tab, "circle.course", "r") == 100.0
    and number_in(tab, ".destination", "cx") == 100.0
  for expected in [250.0, 170.0, 100.0, 100.0] {
    expect gap(tab, "#axle", on_sheet("rime")).is_near(expected, 0.02)
    wait(1s)
  }
}

test "the controls show and change only the chosen planet" {
  tab = open_page()
  tab.click(role(:tab, "Moss"))
  expect shown_setting(tab) == ["28", "145 mm", "Clockwise"]
  tab.click("8 teeth")
  tab.type("Arm", "60")
  expect shown_setting(tab) == ["8", "60 mm", "Clockwise"]
  tab.click(role(:tab, "Rime"))
  expect shown_setting(tab) == ["12", "250 mm", "Counterclockwise"] and tab.value("Arm") == "250"
}

test "the forecast follows the tinkering, and comes true" {
  set_time_limit(2m)
  tab = open_page()
  expect tab.texts(css(".forecast p"))
    == ["Bombast wins with 2 votes.", "Rime gets 0 votes. Can you fix that?"]

  // A separate model found that Rime wins with an arm of 65 to 110 mm.
  tab.type("Arm", "85")
  expect tab.texts(css(".forecast b")) == ["Rime"]
    and tab.is_visible("Now hands off until the bell.")
  wait(18.25s)
  expect place_of(tab, on_sheet("rime")) == Vector {}
}

test "after the bell, the forecast is for the next election" {
  tab = open_page()
  wait(15.25s)
  expect tab.texts(css(".forecast b")) == ["Duchess"]
  tab.click(role(:tab, "Cinder"))
  expect tab.is_visible("Cinder gets 2 votes. Can you fix that?")
}

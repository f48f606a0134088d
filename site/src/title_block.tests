import test_tabs { role, wait }
import ./helpers { on_sheet, open_page, place_of, shown_setting }

with test_tabs

test "unrigging restores every arm's setting, and moves no planet" {
  tab = open_page()
  tab.type("Arm", "85")
  tab.click(role(:tab, "Moss"))
  tab.click("Reverse")
  wait(3s)
  place = place_of(tab, on_sheet("rime"))
  tab.click("Unrig")
  expect tab.is_visible("Clockwise") and place_of(tab, on_sheet("rime")) == place
  tab.click(role(:tab, "Rime"))
  expect tab.is_visible("250 mm")
}

test "unrigging leaves out no planet" {
  tab = open_page()
  var makers = List<List<Text>>()
  for _ in 0..6 {
    makers.push(shown_setting(tab))
    for key in ["g", "r", "n"] { tab.press(key) }
  }

  expect shown_setting(tab) != makers[0]
  tab.click("Unrig")
  for setting in makers {
    expect shown_setting(tab) == setting
    tab.press("n")
  }
}

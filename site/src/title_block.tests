import test_tabs { css, role, wait }
import ./helpers { on_sheet, open_page, place_of, shown_setting }

with test_tabs

test "unrigging restores every arm's setting, and moves no planet" {
  tab = open_page()
  tab.type("Arm", "85")
  tab.click(role(:tab, "Moss"))
  tab.click("Reverse")
  wait(3s)
  place = place_of(tab, on_sheet("rime"))
  tab.click("Unrig")
  expect tab.is_visible("Clockwise") and place_of(tab, on_sheet("rime")) == place
  tab.click(role(:tab, "Rime"))
  expect tab.is_visible("250 mm")
}

test "unrigging leaves out no planet" {
  tab = open_page()
  var makers = List<List<Text>>()
  for _ in 0..6 {
    makers.push(shown_setting(tab))
    for key in ["g", "r", "n"] { tab.press(key) }
  }

  expect shown_setting(tab) != makers[0]
  tab.click("Unrig")
  for setting in makers {
    expect shown_setting(tab) == setting
    tab.press("n")
  }
}

test "the key for the next gear goes through the whole tray" {
  tab = open_page()
  for teeth in [16, 20, 28, 32, 40, 48, 8, 12] {
    tab.press("g")
    expect tab.texts(css(".tray [aria-pressed=true]")) == ["{teeth}"]
  }
}

test "the keys that the rules list work the machine" {
  tab = open_page()
  tab.click("Rules")
  expect tab.is_visible("Next gear")
  tab.press("escape")
  for key in ["n", "n", "g", "r", "p"] { tab.press(key) }
  expect tab.texts(css("[aria-selected=true], .tray [aria-pressed=true], #direction"))
    == ["Vesper", "8", "Counterclockwise"]
  expect tab.is_visible("Run")
  tab.press("f")
  wait(5s)
  tab.press("h")
  wait(4s)
  expect tab.texts(css(".ruler")) == ["Vesper"]
}

test "an election goes ahead with the sound on" {
  set_time_limit(2m)
  tab = open_page()
  tab.click("Sound")
  tab.click("Hurry")
  wait(4s)
  expect tab.attribute("Sound", "aria-pressed") == "true"
    and tab.texts(css(".ruler")) == ["Bombast"]
}

test "P pauses the machine, even if it's held a moment too long" {
  tab = open_page()
  tab.key_down("p")
  tab.key_repeat("p")
  tab.key_up("p")
  wait(5s)
  expect tab.texts(role(:timer)) == ["Bell in 15 s"]
}

test "holding any key does just what one press does" {
  set_time_limit(2m)
  key = keys.commands[each(0..keys.commands.size)].keys
  (untouched, tapped, held) = (open_page(), open_page(), open_page())
  tapped.press(key)
  held.key_down(key)
  for _ in 0..3 {
    wait(250ms)
    held.key_repeat(key)
  }

  held.key_up(key)
  wait(1s)
  expect held.screen() == tapped.screen()
  expect held.screen() != untouched.screen()
}

import test_tabs { css, role, wait }
import ./helpers { open_page }

with test_tabs

test "the keys that the rules list work the machine" {
  tab = open_page()
  tab.click("Rules")
  expect tab.is_visible("Next gear")
  tab.press("escape")
  for key in ["n", "n", "g", "r", "p"] { tab.press(key) }
  expect tab.texts(css("[aria-selected=true], .tray [aria-pressed=true], #direction"))
    == ["Vesper", "8", "Counterclockwise"]
  expect tab.is_visible("Run")
  tab.press("f")
  wait(5s)
  tab.press("h")
  wait(4s)
  expect tab.texts(css(".ruler")) == ["Vesper"]
}

test "Rules lists both keys for nudging" {
  tab = open_page()
  tab.click("Rules")
  listed = tab.texts(css(".rules dt, .rules dd")).join(" ")
  expect listed.contains("Nudge 30° counterclockwise X Nudge 30° clockwise C")
}

test "the key for the next gear goes through the whole tray" {
  tab = open_page()
  for teeth in [16, 20, 28, 32, 40, 48, 8, 12] {
    tab.press("g")
    expect tab.texts(css(".tray [aria-pressed=true]")) == ["{teeth}"]
  }
}

test "P pauses the machine, even if it's held a moment too long" {
  tab = open_page()
  tab.key_down("p")
  tab.key_repeat("p")
  tab.key_up("p")
  wait(5s)
  expect tab.texts(role(:timer)) == ["Bell in 15 s"]
}

test "holding any key does just what one press does" {
  set_time_limit(2m)
  key = commands[each(0..commands.size)].keys
  (untouched, tapped, held) = (open_page(), open_page(), open_page())
  tapped.press(key)
  held.key_down(key)
  for _ in 0..3 {
    wait(250ms)
    held.key_repeat(key)
  }

  held.key_up(key)
  wait(1s)
  expect held.screen() == tapped.screen()
  expect held.screen() != untouched.screen()
}

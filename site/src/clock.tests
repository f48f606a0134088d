import test_tabs { css, open_blank_tab, role, wait }
import ./helpers { angle_of, on_sheet, open_page, place_of }

with test_tabs

test "a paused machine stands still, but can be rigged" {
  tab = open_page()
  tab.click("Pause")
  place = place_of(tab, on_sheet("rime"))
  tab.type("Arm", "85")
  wait(1m)
  expect place_of(tab, on_sheet("rime")) == place and tab.texts(css(".forecast b")) == ["Rime"]
  tab.click("Run")
  wait(2.5s)
  expect tab.texts(role(:timer)) == ["Bell in 13 s"]
}

test "hurrying lasts just until the bell" {
  tab = open_page()
  wait(500ms)
  tab.click("Hurry")
  wait(2s)
  expect tab.texts(role(:timer)) == ["Bell in 5 s"]
  wait(1.25s)
  expect angle_of(tab, ".hand") == 0.0 and tab.texts(css(".ruler")) == ["Bombast"]
  wait(2s)
  expect tab.texts(role(:timer)) == ["Bell in 38 s"] and angle_of(tab, ".hand") == 18.0
}

test "a second press of Hurry slows the machine again" {
  tab = open_page()
  wait(500ms)
  tab.click("Hurry")
  wait(1s)
  tab.click("Hurry")
  wait(1s)
  expect tab.texts(role(:timer)) == ["Bell in 9 s"]
}

test "Hurry starts a paused machine, which goes on at its ordinary pace after the bell" {
  tab = open_page()
  for label in ["Pause", "Hurry"] { tab.click(label) }

  // That's 15 s at five times the pace, and the bell's own frame.
  wait(3.25s)
  expect angle_of(tab, ".hand") == 0.0 and tab.texts(css(".ruler")) == ["Bombast"]
  wait(2s)
  expect angle_of(tab, ".hand") == 18.0
}

test "a pause ends a hurry" {
  tab = open_page()
  for label in ["Hurry", "Pause", "Run"] { tab.click(label) }
  wait(2.5s)
  expect tab.texts(role(:timer)) == ["Bell in 13 s"]
}

test "no election is held while the tab is hidden" {
  tab = open_page()
  tab.hide()
  wait(10m)
  tab.show()
  wait(1s)
  expect tab.texts(role(:timer)) == ["Bell in 14 s"]
}

test "for someone who wants less motion, the machine waits to be started" {
  tab = open_blank_tab()
  tab.set_reduced_motion(true)
  tab.visit("/")
  wait(5s)
  expect tab.is_visible("Run") and tab.texts(role(:timer)) == ["Bell in 15 s"]
}

import test_tabs { css, wait }
import ./helpers { open_page }

with test_tabs

test "an election goes ahead with the sound on" {
  set_time_limit(2m)
  tab = open_page()
  tab.click("Sound")
  tab.click("Hurry")
  wait(4s)
  expect tab.attribute("Sound", "aria-pressed") == "true"
    and tab.texts(css(".ruler")) == ["Bombast"]
}

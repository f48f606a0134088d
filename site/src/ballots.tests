import test_tabs { css, wait }
import ./helpers { arrows, hurry_to_bell, open_page }

test "each bell shows its own ballots for three seconds, between the moving planets"
    with test_tabs {
  set_time_limit(2m)
  tab = open_page()
  for choices in [
    "vesper cinder bombast moss bombast duchess",
    "vesper cinder cinder duchess rime duchess",
  ] {
    expect tab.count(css(".ballot")) == 0
    hurry_to_bell(tab)
    for _ in 0..12 {
      expect arrows(tab, ".candidate") == choices
      wait(250ms)
    }
  }

  expect tab.count(css(".ballot")) == 0
}

test "the ballots' three seconds are the machine's, so Pause keeps them up and Hurry shortens them"
    with test_tabs {
  set_time_limit(2m)
  tab = open_page()
  hurry_to_bell(tab)
  tab.click("Pause")
  wait(10s)
  expect tab.count(css(".ballot")) == 6
  tab.click("Hurry")
  wait(1s)
  expect tab.count(css(".ballot")) == 0
}

test "an arrow between two planets in the very same place is a loop outside them" {
  arrow = Arrow(:vesper, :moss, [Point {}; 6])
  for tenths in 1..10 { expect arrow.point_at(F64(tenths) / 10.0).length() > 25.0 }
}

import test_tabs { css }
import ./helpers { angle_of, open_page }

with test_tabs

test "the dial's hand points at the seconds that are left" {
  tab = open_page()
  expect tab.attribute(css(".numeral", text: "15"), "transform") == "rotate(225.00)"
  expect angle_of(tab, ".hand") == 225.0
}

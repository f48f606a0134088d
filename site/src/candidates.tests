import test_tabs { css, wait }
import ./helpers { gap, on_sheet, open_page }

with test_tabs

test "a dotted line joins two planets just when they're within 100 mm" {
  tab = open_page()
  var seen = 0
  for _ in 0..10 {
    wait(250ms)
    lines = tab.count(css("[data-pair=cinder-vesper]"))
    expect (lines == 1) == (gap(tab, on_sheet("cinder"), on_sheet("vesper")) < 100.0)
    seen += lines
  }

  expect 0 < seen < 10
}

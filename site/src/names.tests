import test_tabs { BrowserTab, css, wait }
import ./reading { on_sheet, open_page, slide_to, transform_of }

with test_tabs

// Measures the elements that are drawn.
fn check_clear(tab: BrowserTab, selectors: [Text]) {
  boxes = selectors.map(selector => tab.bounding_box(css(selector)))
  crown = tab.bounding_box(css(".crown circle.guide"))
  (x, y) = (crown.x + crown.width / 2.0, crown.y + crown.height / 2.0)
  for i, box in boxes {
    expect not boxes[..i].any(other => box.overlaps(other))
    (across, down) = (x.clamp(box.x, box.x + box.width) - x, y.clamp(box.y, box.y + box.height) - y)
    expect across.hypot(down) >= crown.width / 2.0
  }
}

test "the names and gauges that are drawn keep clear of each other and of the crown" {
  set_time_limit(4m)
  tab = open_page()
  (width, height) = each((1440, 900), (390, 800))
  tab.resize(width, height)

  // Bombast and Duchess pass after 1.25 s, and Bombast is crowned after 15.
  for time in [0s, 1.25s, 5s, 9s, 1s, 6s] {
    wait(time)
    check_clear(tab, Planet.all.flat_map(planet => [
      "{on_sheet(planet.name)} text",
      "[data-tubes={planet.name}] > g",
    ]))
  }

  tab.click("Rehearse")
  expect not tab.is_visible(css(".candidate text"))
  for before_bell in [0s, 5s, 33s] {
    slide_to(tab, before_bell)
    check_clear(tab, Planet.all.map(planet => ".pencil[data-planet={planet.name}] text"))
  }
}

test "a press on the ruler's name, out beyond its crown, chooses the ruler" {
  set_time_limit(2m)
  tab = open_page()
  wait(22s)
  name = transform_of(tab, "{on_sheet("bombast")} text")
  tab.point_at(css(".drawing"), name[0], name[1])
  tab.pointer_down()
  tab.pointer_up()
  expect name[0].hypot(name[1]) > 66.0 and tab.texts(css("[aria-selected=true]")) == ["Bombast"]
}

import test_tabs { BrowserTab, css, wait }
import ./helpers { number_in, on_sheet, open_page, pixels_per_mm, place_of, slide_to }
import ./svg_text { points_in }

with test_tabs

// Measures the elements that are drawn.
fn check_clear(tab: BrowserTab, selectors: [Text]) {
  boxes = selectors.map(selector => tab.bounding_box(css(selector)))
  crown = tab.bounding_box(css(".crown circle.guide"))
  (x, y) = (crown.x + crown.width / 2.0, crown.y + crown.height / 2.0)
  for i, box in boxes {
    expect not boxes[..i].any(other => box.overlaps(other))
    (across, down) = (x.clamp(box.x, box.x + box.width) - x, y.clamp(box.y, box.y + box.height) - y)
    expect across.hypot(down) >= crown.width / 2.0
  }
}

fn names_and_gauges() -> List<Text> {
  Planet.all.flat_map(planet => ["{on_sheet(planet.name)} text", "[data-tubes={planet.name}] > g"])
}

test "the names and gauges that are drawn keep clear of each other and of the crown" {
  set_time_limit(4m)
  tab = open_page()
  (width, height) = each((1440, 900), (390, 800), (601, 560))
  tab.resize(width, height)

  // Bombast and Duchess pass after 1.25 s, and Bombast is crowned after 15.
  for time in [0s, 1.25s, 5s, 9s, 1s, 6s] {
    wait(time)
    check_clear(tab, names_and_gauges())
  }

  tab.click("Rehearse")
  expect not tab.is_visible(css(".candidate text"))
  for before_bell in [0s, 5s, 33s] {
    slide_to(tab, before_bell)
    check_clear(tab, Planet.all.map(planet => ".pencil[data-planet={planet.name}] text"))
  }
}

// `layer` selects the real machine or the sketch, and `drawn` its planets.
fn check_leader(tab: BrowserTab, layer: Str, drawn: Str, planet: Planet, pixels: F64) {
  (leader, body) =
    ("{layer} .leader[data-planet={planet.name}]", "{drawn}[data-planet={planet.name}]")
  expect place_of(tab, leader) == place_of(tab, body)
  corners = points_in(tab.attribute(css(leader), "d") else "")

  // Its tip is on its own planet, and it broadens to so many pixels, where a pen has one at most.
  expect corners[0].plus(corners[3]).times(0.5).length() <= planet.radius
  (narrow, broad) = (corners[0].minus(corners[3]).length(), corners[1].minus(corners[2]).length())
  expect broad * pixels_per_mm(tab) >= pixels and broad > 2.5 * narrow

  // Its other end is inside the frame, and so is the name.
  frame = "{layer} [data-frame={planet.name}] rect"
  corner = place_of(tab, frame)
  for end in corners[1..3] {
    expect 0.0 < end.x - corner.x < number_in(tab, frame, "width")
    expect 0.0 < end.y - corner.y < number_in(tab, frame, "height")
  }

  (outer, name) = (tab.bounding_box(css(frame)), tab.bounding_box(css("{body} text")))
  expect outer.x <= name.x and name.x + name.width <= outer.x + outer.width
  expect (name.y + name.height / 2.0).is_near(outer.y + outer.height / 2.0, 1.5)
}

test "each leader tapers from the frame round a name to that name's planet, small or large" {
  set_time_limit(4m)
  tab = open_page()
  (width, height, pixels) = each((1440, 900, 5.0), (390, 800, 5.0), (601, 560, 4.0))
  tab.resize(width, height)
  for time in [1.25s, 15s, 9s] {
    wait(time)
    for planet in Planet.all { check_leader(tab, ".real", ".candidate", planet, pixels) }
  }

  expect tab.is_visible(css(".real .leaders"))
  tab.click("Rehearse")
  wait(1s)
  expect not tab.is_visible(css(".real .leaders")) and tab.is_visible(css(".sketch .leaders"))
  for planet in Planet.all { check_leader(tab, ".sketch", ".pencil", planet, pixels) }
}

test "the leaders are drawn over the flower, and under the gauges and the names" {
  tab = open_page()
  expect tab.count(css(".leaders ~ .ink")) == 0 and tab.count(css(".ink ~ .leaders")) == 1
  expect tab.count(css(".leaders ~ [data-tubes], .leaders ~ .planets text")) == 12
}

// The smallest font size of the six names, in pixels on the screen.
fn lettering(tab: BrowserTab, drawn: Str) -> F64 {
  sizes =
    Planet.all.map(planet => number_in(tab, "{drawn}[data-planet={planet.name}] text", "font-size"))

  (sizes.min() else panic("there are six")) * pixels_per_mm(tab)
}

test "a page that's opened in a middling window has names that can be read, in pencil too" {
  set_time_limit(2m)
  (width, height) =
    each((683, 650), (360, 560), (601, 560), (768, 730), (800, 600), (768, 1024), (1120, 700))
  tab = open_page(width, height)
  expect lettering(tab, ".candidate") >= 9.0
  tab.click("Rehearse")
  expect lettering(tab, ".pencil") >= 9.0
}

test "names that are paused grow as the window shrinks, and keep clear" {
  set_time_limit(2m)
  tab = open_page()
  tab.resize(1440, 900)
  tab.click("Pause")
  tab.resize(683, 650)
  expect lettering(tab, ".candidate") >= 9.0
  check_clear(tab, names_and_gauges())
}

// These take in both sides of each width at which the layout changes.
test "in any window from 360 by 560, the names are 9 pixels or more, and clear of each other" {
  set_time_limit(4m)
  tab = open_page()
  (key, drawn) = each(("", ".candidate"), ("p", ".candidate"), ("e", ".pencil"))
  if key != "" { tab.press(key) }
  for width in [360, 600, 601, 640, 700, 780, 900, 1100, 1101, 1280, 1700] {
    for height in [560, 700, 950] {
      tab.resize(width, height)
      wait(250ms)
      expect lettering(tab, drawn) >= 9.0
      names = tab.bounding_boxes(css("{drawn} text"))
      for i, name in names { expect not names[..i].any(other => name.overlaps(other)) }
    }
  }
}

test "the lettering suits a phone and a laptop, and doesn't change with the zoom" {
  set_time_limit(2m)
  tab = open_page()
  for (width, height, size) in [(390, 800, 34.0), (1440, 900, 15.0), (844, 390, 34.0)] {
    tab.resize(width, height)
    for label in ["Zoom in", "Show all"] {
      tab.click(label)
      expect number_in(tab, "{on_sheet("moss")} text", "font-size") == size
    }
  }
}

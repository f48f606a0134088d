// Where the parts of the page lie, in windows of every size. The rules are mostly in app.css.
import test_tabs { BoundingBox, BrowserTab, css, wait }
import ./helpers { hurry_to_bell, open_page, pixels_per_mm }
import ./planets { Planet }

with test_tabs

test "the page fits a phone, a tablet and a laptop, and the sheet stays in view" {
  set_time_limit(2m)
  tab = open_page()
  for (width, height) in [(360, 740), (820, 1180), (844, 390), (1280, 720)] {
    tab.resize(width, height)
    tab.click("Unrig")
    stage = tab.bounding_box(css(".stage"))
    expect not tab.overflows_horizontally(css("html"))
    expect stage.y >= 0.0 and stage.y + stage.height <= F64(height)
  }
}

test "in a narrow window, tabbing back to the slider brings it out from under the sheet" {
  set_time_limit(2m)
  tab = open_page()
  tab.resize(700, 900)
  tab.focus("Unrig")
  for _ in 0..6 { tab.press("shift+tab") }
  expect tab.is_focused("Arm")
  expect not tab.bounding_box("Arm").overlaps(tab.bounding_box(css(".stage")))
}

test "in every layout, each control can be seen when the keyboard reaches it, from either side" {
  set_time_limit(4m)
  tab = open_page()
  tab.click("Hurry")
  wait(4s)
  tab.click("Pause")
  (width, height) = each((360, 740), (600, 500), (820, 1180), (844, 390), (1280, 600))
  tab.resize(width, height)
  for (key, last) in [("tab", "Enlarge Fig. 1 · The Old Sun"), ("shift+tab", "Run")] {
    while not tab.is_focused(last) {
      tab.press(key)
      control = tab.bounding_box(css(":focus"))
      middle = control.y + control.height / 2.0
      expect 0.0 < middle < F64(height)

      // The board can be taller than the room that's left, so it's the middle that has to show.
      is_in_stage =
        BoundingBox { ..control, y: middle, height: 1.0 }.overlaps(tab.bounding_box(css(".stage")))
      expect is_in_stage == (tab.count(css(".stage :focus")) == 1)
    }
  }
}

test "on a phone the names are readable, and the forecast's winner is on the first screen" {
  set_time_limit(2m)
  tab = open_page()
  tab.resize(390, 800)
  for drawn in [".candidate", ".pencil"] {
    for planet in Planet.all {
      expect tab.bounding_box(css("{drawn}[data-planet={planet.name}] text")).height >= 13.0
    }

    winner = tab.bounding_box(css(".forecast b"))
    expect tab.bounding_box(css("main")).y == 0.0 and winner.y + winner.height <= 800.0
    tab.click("Rehearse")
  }
}

test "in a middling window, the forecast's winner is on the first screen" {
  set_time_limit(2m)
  tab = open_page()
  for (width, height) in [(683, 650), (1024, 768)] {
    tab.resize(width, height)
    winner = tab.bounding_box(css(".forecast b"))
    expect winner.y >= 0.0 and winner.y + winner.height <= F64(height)
  }
}

test "the sheet, the forecast's winner and both Nudge buttons share the first screen" {
  set_time_limit(2m)
  tab = open_page()
  (width, height) = each((390, 800), (1440, 900))
  tab.resize(width, height)
  buttons = ["Nudge counterclockwise", "Nudge clockwise"].map(label => tab.bounding_box(label))
  for _ in 0..12 {
    tab.click("Nudge clockwise")
    (sheet, winner) = (tab.bounding_box(css(".drawing")), tab.bounding_box(css(".forecast b")))
    expect [sheet, winner, buttons[0], buttons[1]].all(
      box => box.y >= 0.0 and box.y + box.height <= F64(height)
    )
    expect not buttons.any(button => button.overlaps(sheet))

    // A new forecast mustn't move a button from under the finger.
    expect tab.bounding_box("Nudge clockwise") == buttons[1]
  }

  expect not tab.overflows_horizontally(css("html"))
}

test "the whole sheet stays put and in view while the slider or the gears are used" {
  set_time_limit(2m)
  tab = open_page()
  (width, height) = each((390, 800), (1440, 900))
  tab.resize(width, height)
  before = tab.bounding_box(css(".drawing"))
  tab.click("Rehearse")
  expect tab.bounding_box(css(".drawing")) == before
  for control in ["48 teeth", "Unrig", "Moment to rehearse", "Arm", "8 teeth"] {
    tab.focus(control)
    sheet = tab.bounding_box(css(".drawing"))
    (used, slider) = (tab.bounding_box(control), tab.bounding_box("Moment to rehearse"))
    expect [sheet, used, slider].all(box => box.y >= 0.0 and box.y + box.height <= F64(height))
    expect not sheet.overlaps(used) and not sheet.overlaps(slider)
    expect used == slider or not used.overlaps(slider)
  }

  expect not tab.overflows_horizontally(css("html"))
}

// Nothing but an open rehearsal comes between the title and the desk, which have one left edge.
fn check_no_hole(tab: BrowserTab) {
  column = tab.bounding_boxes(css("main > :is(header, .prompter, .desk, .reigns)"))
  for i in 1..column.size {
    (above, below) = (column[i - 1], column[i])
    expect below.y.is_near(above.y + above.height, 0.1) and below.x.is_near(above.x, 1.1)
  }
}

test "there's no hole under the title, before or after a rehearsal or two bells" {
  set_time_limit(4m)
  tab = open_page()
  (width, height) = each((1024, 768), (960, 900), (844, 390))
  tab.resize(width, height)
  check_no_hole(tab)
  for _ in 0..2 {
    tab.click("Rehearse")
    check_no_hole(tab)
  }

  for _ in 0..2 { hurry_to_bell(tab) }
  check_no_hole(tab)
}

test "wherever the title and the desk share a column beside the sheet, it has no hole" {
  set_time_limit(2m)
  tab = open_page()
  if each(false, true) { tab.press("e") }
  for width in [601, 683, 801, 960, 1100] {
    for height in [320, 560, width - 1] {
      tab.resize(width, height)
      check_no_hole(tab)
    }
  }
}

// The promise is lettered along a circle, and no letter reaches beyond 534 mm from the middle.
fn covers_promise(tab: BrowserTab, button: BoundingBox) -> Bool {
  (sheet, promise) = (tab.bounding_box(css(".drawing")), tab.bounding_box(css(".caption")))
  if not button.overlaps(promise) { return false }
  (x, y) = (sheet.x + sheet.width / 2.0, sheet.y + sheet.height / 2.0)
  across = x.clamp(button.x, button.x + button.width) - x
  across.hypot(max(button.y, promise.y) - y) < 534.0 * pixels_per_mm(tab)
}

// The old Sun's promise is the longest.
test "in any window, the zoom buttons keep their places, clear of the promise and of each other" {
  set_time_limit(4m)
  tab = open_page(390, 800, has_touch: true)
  tab.click("Pause")
  height = each(320, 360, 430, 560, 800, 1024)
  for width in [360, 390, 480, 568, 640, 683, 740, 844, 932, 1101, 1440] {
    if width < 568 and height < 560 { continue }
    tab.resize(width, height)
    buttons = tab.bounding_boxes(css(".stage button"))
    for i, button in buttons { expect not buttons[..i].any(other => button.overlaps(other)) }
    for button in tab.bounding_boxes(css(".zoomable button")) {
      expect not covers_promise(tab, button)
    }

    for label in ["Zoom in", "Zoom in", "Show all"] {
      tab.click(label)
      expect tab.bounding_boxes(css(".stage button")) == buttons
    }
  }
}

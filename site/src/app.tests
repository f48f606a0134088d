import test_tabs { BoundingBox, BrowserTab, css, role, wait }
import ./boxes { Vector }
import ./planets { Planet }
import ./helpers { angle_of, gap, hurry_to_bell, number_in, on_sheet, open_page, place_of }

with test_tabs

test "the page opens with the old Sun in the middle, and the planets at arm's length" {
  tab = open_page()
  expect place_of(tab, "#axle") == Vector {} and tab.count(css("#axle .crown")) == 1
  expect tab.texts(role(:timer)) == ["Bell in 15 s"]

  // Bombast began 108° round, and 25 s at two turns in 37 s add 486.49°.
  expect place_of(tab, on_sheet("bombast")) == Vector { x: -104.56, y: -146.52 }
  expect gap(tab, "#axle", on_sheet("rime")).is_near(250.0, 0.02)
}

test "the winner is crowned and pinned to the middle, and the old axle swings round it" {
  set_time_limit(2m)
  tab = open_page()
  wait(19s)
  for _ in 0..3 {
    axle = place_of(tab, "#axle")
    wait(1s)
    expect place_of(tab, "#axle") != axle
    expect place_of(tab, on_sheet("bombast")) == Vector {}
    expect gap(tab, "#axle", on_sheet("bombast")).is_near(180.0, 0.02)
    expect gap(tab, "#axle", on_sheet("rime")).is_near(250.0, 0.02)
  }

  expect tab.count(css(".crown")) == 1 and place_of(tab, "#throne") == Vector {}
  expect tab.texts(css(".caption")) == ["“I shall double the size of infinity.”"]
}

test "each pen's line ends at its planet, and the ruler has none" {
  set_time_limit(2m)
  tab = open_page()
  wait(22s)
  expect tab.attribute(css(".ink [data-pen=bombast]"), "points") == some("")
  for pen in ["cinder", "rime"] {
    place = place_of(tab, on_sheet(pen))
    points = tab.attribute(css(".ink [data-pen={pen}]"), "points") else ""
    expect points.ends_with(" {place.x.to_fixed(1)},{place.y.to_fixed(1)} ")
  }
}

test "between beats, a line in each pen's own color still reaches its planet" {
  tab = open_page()
  tab.set_frame_rate(50)
  wait(290ms)
  for pen in Planet.all {
    place = place_of(tab, on_sheet(pen.name))
    join = tab.attribute(css("path.ink[stroke='{pen.color}']"), "d") else ""
    expect join.ends_with("L{place.x} {place.y}") and not join.starts_with("M{place.x} {place.y}")
    expect tab.attribute(css(".ink [data-pen={pen.name}]"), "stroke") == "{pen.color}"
  }
}

test "the crown travels with the winner on its way to the middle" {
  tab = open_page()
  wait(15.25s)
  for _ in 0..3 {
    place = place_of(tab, on_sheet("bombast"))
    expect place != Vector {} and place_of(tab, "#throne") == place
    wait(1s)
  }
}

test "each arm reaches from the old axle to its planet" {
  tab = open_page()
  wait(17s)
  axle = place_of(tab, "#apparatus")
  expect axle == place_of(tab, "#axle")
  for planet in ["cinder", "bombast", "rime"] {
    angle = angle_of(tab, ".arm[data-planet={planet}]").to_radians()
    length = number_in(tab, ".arm[data-planet={planet}] .rod", "width")
    place = place_of(tab, on_sheet(planet))
    expect place.x.is_near(axle.x + length * angle.cos(), 0.1)
    expect place.y.is_near(axle.y + length * angle.sin(), 0.1)
  }
}

test "the page fits a phone, a tablet and a laptop, and the sheet stays in view" {
  set_time_limit(2m)
  tab = open_page()
  for (width, height) in [(360, 740), (820, 1180), (844, 390), (1280, 720)] {
    tab.resize(width, height)
    tab.click("Unrig")
    stage = tab.bounding_box(css(".stage"))
    expect not tab.overflows_horizontally(css("html"))
    expect stage.y >= 0.0 and stage.y + stage.height <= F64(height)
  }
}

test "nothing that's pressed in any order breaks the page" {
  set_time_limit(5m)
  open_page().run_random_steps(40)
}

test "the dial's hand points at the seconds that are left" {
  tab = open_page()
  expect tab.attribute(css(".numeral", text: "15"), "transform") == "rotate(225.00)"
  expect angle_of(tab, ".hand") == 225.0
}

// Their arms of 75 and 215 mm turn together, 54° apart.
test "Cinder and Duchess keep their distance all through an election and its procession" {
  set_time_limit(2m)
  tab = open_page()
  wait(14s)
  for _ in 0..20 {
    wait(250ms)
    expect gap(tab, on_sheet("cinder"), on_sheet("duchess")).is_near(181.37, 0.03)
  }
}

test "in a narrow window, tabbing back to the slider brings it out from under the sheet" {
  set_time_limit(2m)
  tab = open_page()
  tab.resize(700, 900)
  tab.focus("Unrig")
  for _ in 0..6 { tab.press("shift+tab") }
  expect tab.is_focused("Arm")
  expect not tab.bounding_box("Arm").overlaps(tab.bounding_box(css(".stage")))
}

test "in every layout, each control can be seen when the keyboard reaches it, from either side" {
  set_time_limit(4m)
  tab = open_page()
  tab.click("Hurry")
  wait(4s)
  tab.click("Pause")
  (width, height) = each((360, 740), (600, 500), (820, 1180), (844, 390), (1280, 600))
  tab.resize(width, height)
  for (key, last) in [("tab", "Enlarge Fig. 1 · The Old Sun"), ("shift+tab", "Run")] {
    while not tab.is_focused(last) {
      tab.press(key)
      control = tab.bounding_box(css(":focus"))
      middle = control.y + control.height / 2.0
      expect 0.0 < middle < F64(height)

      // The board can be taller than the room that's left, so it's the middle that has to show.
      is_in_stage =
        BoundingBox { ..control, y: middle, height: 1.0 }.overlaps(tab.bounding_box(css(".stage")))
      expect is_in_stage == (tab.count(css(".stage :focus")) == 1)
    }
  }
}

test "on a phone the names are readable, and the forecast's winner is on the first screen" {
  set_time_limit(2m)
  tab = open_page()
  tab.resize(390, 800)
  for drawn in [".candidate", ".pencil"] {
    for planet in Planet.all {
      expect tab.bounding_box(css("{drawn}[data-planet={planet.name}] text")).height >= 13.0
    }

    winner = tab.bounding_box(css(".forecast b"))
    expect tab.bounding_box(css("main")).y == 0.0 and winner.y + winner.height <= 800.0
    tab.click("Rehearse")
  }
}

test "the whole sheet stays put and in view while the slider or the gears are used" {
  set_time_limit(2m)
  tab = open_page()
  (width, height) = each((390, 800), (1440, 900))
  tab.resize(width, height)
  before = tab.bounding_box(css(".drawing"))
  tab.click("Rehearse")
  expect tab.bounding_box(css(".drawing")) == before
  for control in ["48 teeth", "Unrig", "Moment to rehearse", "Arm", "8 teeth"] {
    tab.focus(control)
    sheet = tab.bounding_box(css(".drawing"))
    (used, slider) = (tab.bounding_box(control), tab.bounding_box("Moment to rehearse"))
    expect [sheet, used, slider].all(box => box.y >= 0.0 and box.y + box.height <= F64(height))
    expect not sheet.overlaps(used) and not sheet.overlaps(slider)
    expect used == slider or not used.overlaps(slider)
  }

  expect not tab.overflows_horizontally(css("html"))
}

// Nothing but an open rehearsal comes between the title and the desk, which have one left edge.
fn check_no_hole(tab: BrowserTab) {
  column = tab.bounding_boxes(css("main > :is(header, .prompter, .desk, .reigns)"))
  for i in 1..column.size {
    (above, below) = (column[i - 1], column[i])
    expect below.y.is_near(above.y + above.height, 0.1) and below.x.is_near(above.x, 1.1)
  }
}

test "there's no hole under the title, before or after a rehearsal or two bells" {
  set_time_limit(4m)
  tab = open_page()
  (width, height) = each((1024, 768), (960, 900), (844, 390))
  tab.resize(width, height)
  check_no_hole(tab)
  for _ in 0..2 {
    tab.click("Rehearse")
    check_no_hole(tab)
  }

  for _ in 0..2 { hurry_to_bell(tab) }
  check_no_hole(tab)
}

test "in a middling window, the forecast's winner is on the first screen" {
  set_time_limit(2m)
  tab = open_page()
  for (width, height) in [(683, 650), (1024, 768)] {
    tab.resize(width, height)
    winner = tab.bounding_box(css(".forecast b"))
    expect winner.y >= 0.0 and winner.y + winner.height <= F64(height)
  }
}

test "wherever the title and the desk share a column beside the sheet, it has no hole" {
  set_time_limit(2m)
  tab = open_page()
  if each(false, true) { tab.press("e") }
  for width in [601, 683, 801, 960, 1100] {
    for height in [320, 560, width - 1] {
      tab.resize(width, height)
      check_no_hole(tab)
    }
  }
}

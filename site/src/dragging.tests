// The drags that a pinch, a zoom or a resize undoes are tested in looking.tests.
import test_tabs { BrowserTab, css, role, wait }
import ./helpers {
  chosen_by_press, gap, on_sheet, open_page, pixels_per_mm, place_of, point_at_place, shown_setting,
}
import ./vector { Vector }

with test_tabs

// The point along Bombast's arm, as the page opens, that's so far from the axle.
fn along_bombast(mm: F64) -> Vector { Vector { x: -104.56, y: -146.52 }.times(mm / 180.0) }

fn point_along_bombast(tab: BrowserTab, mm: F64) { point_at_place(tab, along_bombast(mm)) }

test "dragging a planet stops the clock and stretches its arm, at any zoom" {
  set_time_limit(2m)
  tab = open_page()
  if each(false, true) { tab.click("Zoom in") }
  point_along_bombast(tab, 180.0)
  tab.pointer_down()
  expect tab.texts(css("[role=tab][aria-selected=true], #length")) == ["Bombast", "180 mm"]
  point_along_bombast(tab, 230.0)
  wait(20s)
  expect tab.texts(css("[role=timer], #length")) == ["Bell in 15 s", "230 mm"]
  tab.pointer_up()
  point_along_bombast(tab, 100.0)
  wait(2s)
  expect gap(tab, "#axle", on_sheet("bombast")).is_near(230.0, 0.02)
}

test "a touch that's interrupted puts the arm back and frees the clock" {
  set_time_limit(2m)
  tab = open_page(has_touch: true)
  (from, to) = (along_bombast(180.0), along_bombast(120.0))
  tab.finger_down(css(".drawing"), from.x, from.y)
  tab.finger_move(css(".drawing"), to.x, to.y)

  // The mouse, on Duchess, doesn't take over.
  duchess = place_of(tab, on_sheet("duchess"))
  point_at_place(tab, duchess)
  tab.pointer_down()
  point_at_place(tab, duchess.plus(Vector { x: 30.0 }))
  tab.pointer_up()
  expect tab.texts(css("#length")) == ["120 mm"]
  tab.cancel_touch()
  wait(2.5s)
  expect tab.texts(css("[role=timer], #length")) == ["Bell in 13 s", "180 mm"]
}

test "once a planet rules, a drag is measured from where the axle has swung to" {
  set_time_limit(2m)
  tab = open_page()
  tab.click("Hurry")
  wait(7s)
  axle = place_of(tab, "#axle")
  point_at_place(tab, Vector {})
  tab.pointer_down()
  point_at_place(tab, axle.times(0.5))
  tab.pointer_up()
  expect tab.texts(css("[role=tab][aria-selected=true], #length")) == ["Bombast", "90 mm"]
}

test "a drag is undone when the window is left, and the clock goes on" {
  set_time_limit(2m)
  tab = open_page()
  point_along_bombast(tab, 180.0)
  tab.pointer_down()
  point_along_bombast(tab, 230.0)
  expect tab.texts(css("#length")) == ["230 mm"]
  tab.hide()
  tab.show()
  wait(2.5s)
  expect tab.texts(css("[role=timer], #length")) == ["Bell in 13 s", "180 mm"]
}

test "only the main button chooses a planet" {
  set_time_limit(2m)
  tab = open_page()
  tab.right_click(css(on_sheet("bombast")))
  expect tab.texts(css("[role=tab][aria-selected=true]")) == ["Rime"]
  tab.click(css(on_sheet("bombast")))
  expect tab.texts(css("[role=tab][aria-selected=true]")) == ["Bombast"]
}

test "a hand that rests on Rime doesn't undo what the fixer has done for it" {
  set_time_limit(2m)
  tab = open_page()
  rime = place_of(tab, on_sheet("rime"))
  point_at_place(tab, rime)
  tab.pointer_down()
  tab.press("f")
  wait(100ms)
  expect tab.texts(css("#length, .forecast b")) == ["85 mm", "Rime"]
  point_at_place(tab, rime.plus(Vector { x: 1.0 }))
  tab.pointer_up()
  expect tab.texts(css("#length, .forecast b")) == ["85 mm", "Rime"]
}

type Meddler = fixer | unrig | slider | gear | wheel

fn meddle(tab: BrowserTab, meddler: Meddler) {
  match meddler {
    :fixer => tab.press("f")
    :unrig => tab.press_in("Unrig", "enter")
    :slider => tab.press_in("Arm", "home")
    :gear => tab.press("g")
    :wheel => tab.press("r")
  }

  wait(100ms)
}

test "whatever another control sets during a drag stays set, however the drag ends" {
  set_time_limit(2m)
  tab = open_page()
  point_along_bombast(tab, 180.0)
  tab.pointer_down()
  point_along_bombast(tab, 240.0)
  before = shown_setting(tab)
  meddler = Meddler.all[each(0..5)]
  meddle(tab, meddler)
  meddled = shown_setting(tab)
  expect meddled != before
  is_interrupted = each(false, true)
  if is_interrupted {
    tab.hide()
    tab.show()
  } else {
    point_along_bombast(tab, 241.0)
    tab.pointer_up()
  }

  for i, text in shown_setting(tab) { expect meddled[i] == before[i] or text == meddled[i] }
  if meddler == :fixer { expect tab.texts(css(".forecast b")) == ["Bombast"] }
}

test "a click that slips by two pixels only chooses the planet" {
  set_time_limit(2m)
  tab = open_page()
  tab.resize(1280, 720)
  point_along_bombast(tab, 180.0)
  tab.pointer_down()
  point_along_bombast(tab, 183.2)
  tab.pointer_up()
  expect tab.texts(css("[role=tab][aria-selected=true], #length")) == ["Bombast", "180 mm"]
}

test "at any size and zoom, a press becomes a drag after a few pixels, and can then reach every notch" {
  set_time_limit(2m)
  tab = open_page()
  (width, height, zooms) = each((360, 740, 0), (1280, 720, 0), (1280, 720, 1))
  tab.resize(width, height)
  for _ in 0..zooms { tab.click("Zoom in") }
  point_along_bombast(tab, 180.0)
  scale = pixels_per_mm(tab)
  tab.pointer_down()
  for pixels in [1.0, -2.0, 4.0, -4.0, 7.0] {
    point_along_bombast(tab, 180.0 + pixels / scale)
    expect (tab.value("Arm") == "180") == (pixels < 7.0)
  }

  for mm in [185, 180, 175] {
    point_along_bombast(tab, F64(mm))
    expect tab.value("Arm") == "{mm}"
  }
}

test "a second drag of a paused planet sends it to where it's dropped" {
  set_time_limit(2m)
  tab = open_page()
  tab.click("Pause")
  for mm in [100, 220] {
    point_along_bombast(tab, 180.0)
    tab.pointer_down()
    point_along_bombast(tab, F64(mm))
    tab.pointer_up()
    expect tab.value("Arm") == "{mm}"
  }
}

test "a planet that's caught anywhere in a slide comes to rest where it's dropped" {
  set_time_limit(2m)
  tab = open_page()
  for (setting, slide_ms, dropped_at) in [
    (60, 0, 200), (60, 750, 170), (250, 500, 180), (120, 2000, 65),
  ] {
    tab.type("Arm", "{setting}")
    wait(Duration.from_ms(slide_ms))
    rime = place_of(tab, on_sheet("rime"))

    // A click doesn't stop the slide.
    expect chosen_by_press(tab, rime) == "Rime" and tab.value("Arm") == "{setting}"
    share = F64(dropped_at) / rime.length()
    tab.pointer_down()
    point_at_place(tab, rime.times(share))
    tab.pointer_up()
    wait(2s)
    expect gap(tab, "#axle", on_sheet("rime")).round() == F64(dropped_at)
  }
}

test "the clock goes on if the page is never told that the button was released" {
  set_time_limit(2m)
  tab = open_page()
  point_along_bombast(tab, 180.0)
  tab.pointer_down()

  // This is all that the browser sends when it next finds the mouse with no button down.
  tab.fire_event(css(".planets"), "lostpointercapture")
  wait(2.5s)
  expect tab.texts(role(:timer)) == ["Bell in 13 s"]
}

// An event that's fired comes from the mouse.
test "each way that a pointer can go ends its own drag, and not another's" {
  set_time_limit(2m)
  tab = open_page(has_touch: true)
  (ending, length) =
    each(("pointerup", "120 mm"), ("pointercancel", "180 mm"), ("lostpointercapture", "180 mm"))
  is_by_mouse = each(true, false)
  if is_by_mouse {
    point_along_bombast(tab, 180.0)
    tab.pointer_down()
    point_along_bombast(tab, 120.0)
  } else {
    (from, to) = (along_bombast(180.0), along_bombast(120.0))
    tab.finger_down(css(".drawing"), from.x, from.y)
    tab.finger_move(css(".drawing"), to.x, to.y)
  }

  tab.fire_event(css(".planets"), ending)
  wait(2.5s)
  shown = tab.texts(css("[role=timer], #length"))
  if is_by_mouse {
    expect shown == ["Bell in 13 s", length]
  } else {
    expect shown == ["Bell in 15 s", "120 mm"]
  }
}

// Pinching, zooming and resizing, none of which may rig the race.
import test_tabs { BrowserTab, css, role, wait }
import ./helpers {
  board_row, moment, on_sheet, open_page, pixels_per_mm, place_of, point_at_place, slide_to,
}
import ./planets { Planet }
import ./vector { Vector }

with test_tabs

// How many times its size the sheet is.
fn zoom(tab: BrowserTab) -> F64 {
  (sheet, frame) = (tab.bounding_box(css(".drawing")), tab.bounding_box(role(:group, "The sheet")))
  (100.0 * sheet.width / frame.width).round() / 100.0
}

// A spot is in pixels from the stage's corner, so that it stays put while the sheet is zoomed.
fn spot_at(tab: BrowserTab, mm: Vector) -> Vector {
  (sheet, stage) = (tab.bounding_box(css(".drawing")), tab.bounding_box(css(".stage")))
  Vector {
    x: sheet.x - stage.x + sheet.width / 2.0,
    y: sheet.y - stage.y + sheet.height / 2.0,
  }.plus(mm.times(pixels_per_mm(tab)))
}

fn land(tab: BrowserTab, finger: Int, spot: Vector) {
  tab.finger_down(css(".stage"), spot.x, spot.y, finger: finger)
}

fn slide(tab: BrowserTab, finger: Int, spot: Vector) {
  tab.finger_move(css(".stage"), spot.x, spot.y, finger: finger)
}

// Moves fingers 1 and 2 so many pixels away from each other.
fn spread(tab: BrowserTab, first: Vector, second: Vector, pixels: F64) {
  slide(tab, 1, first.toward(second, -pixels))
  slide(tab, 2, second.toward(first, -pixels))
}

fn arms(tab: BrowserTab) -> Text {
  Planet.all
    .map(planet => {
      tab.click(role(:tab, planet.title))
      tab.value("Arm")
    })
    .join(" ")
}

const makers_arms = "75 110 145 180 215 250"

test "a pinch that starts or ends on Vesper zooms the sheet, and rigs nothing" {
  set_time_limit(2m)
  tab = open_page(390, 800, has_touch: true)
  tab.click("Pause")
  vesper = spot_at(tab, place_of(tab, on_sheet("vesper")))
  moss = spot_at(tab, place_of(tab, on_sheet("moss")))
  paper = spot_at(tab, place_of(tab, on_sheet("vesper")).times(-3.0))
  (first, second) = each((vesper, paper), (paper, vesper), (vesper, moss))
  land(tab, 1, first)
  land(tab, 2, second)
  spread(tab, first, second, 40.0)
  for finger in [1, 2] { tab.finger_up(finger: finger) }
  wait(2s)
  expect zoom(tab) > 1.4 and arms(tab) == makers_arms
  expect tab.texts(css("[role=timer], .waiting, .forecast b")) == ["Bell in 15 s", "Run", "Bombast"]
}

test "a second finger undoes a drag and frees the clock, and the first then drags nothing" {
  set_time_limit(2m)
  tab = open_page(390, 800, has_touch: true)
  vesper = place_of(tab, on_sheet("vesper"))
  land(tab, 1, spot_at(tab, vesper))
  slide(tab, 1, spot_at(tab, vesper.times(200.0 / 110.0)))
  expect tab.value("Arm") == "200"
  land(tab, 2, spot_at(tab, vesper.times(-3.0)))
  wait(2.5s)
  expect tab.texts(css("[role=timer], #length")) == ["Bell in 13 s", "110 mm"]
  tab.finger_up(finger: 2)
  slide(tab, 1, spot_at(tab, vesper.times(2.2)))
  tab.finger_up(finger: 1)
  expect tab.value("Arm") == "110"
  wait(13s)
  tab.click("See the count")
  expect tab.texts(css(".verdict"))[0].starts_with("Bombast won")
  expect tab.texts(css(".count .sums td")).join(" ") == "107 155 181 140 76 33"
}

test "three fingers on real planets zoom a rehearsal, and change nothing in it" {
  set_time_limit(2m)
  tab = open_page(390, 800, has_touch: true)
  tab.click("Rehearse")
  slide_to(tab, 5s)
  spots = ["vesper", "moss", "bombast"].map(name => spot_at(tab, place_of(tab, on_sheet(name))))
  middle = spots[0].plus(spots[1]).plus(spots[2]).times(1.0 / 3.0)
  for i, spot in spots { land(tab, i + 1, spot) }
  for i, spot in spots { slide(tab, i + 1, spot.toward(middle, -30.0)) }
  for finger in 1..=3 { tab.finger_up(finger: finger) }
  expect zoom(tab) > 1.1 and arms(tab) == makers_arms
  expect moment(tab) == "5.00 s before the bell" and board_row(tab, "votes") == "1 1 0 1 2 1"
}

type Landing = planet | name | paper | margin

// Each finger has its own planet, and its own side of the sheet.
fn spot_for(tab: BrowserTab, landing: Landing, finger: Int) -> Vector {
  (planet, side) = if finger == 1 { (on_sheet("vesper"), 1.0) } else { (on_sheet("rime"), -1.0) }
  spot_at(tab, match landing {
    :planet => place_of(tab, planet)
    :name => place_of(tab, planet).plus(place_of(tab, "{planet} text"))
    :paper => Vector { x: 300.0 * side, y: 300.0 * side }
    :margin => Vector { y: 620.0 * side }
  })
}

// This window has bare paper above and below the drawing too.
test "two fingers pinch and rig nothing, wherever they land and whichever is left down" {
  set_time_limit(4m)
  tab = open_page(820, 700, has_touch: true)
  tab.click("Pause")
  (first_on, stray) = (each(Landing.planet, :name, :paper, :margin), each(0.0, 30.0))
  for i, second_on in Landing.all {
    (start, second) = (spot_for(tab, first_on, 1), spot_for(tab, second_on, 2))
    first = start.plus(Vector { x: stray })
    land(tab, 1, start)
    slide(tab, 1, first)
    land(tab, 2, second)
    spread(tab, first, second, 30.0)
    expect zoom(tab).is_near(1.0 + 60.0 / first.minus(second).length(), 0.02)
    (lifted, left) = if i % 2 == 0 { (1, 2) } else { (2, 1) }
    tab.finger_up(finger: lifted)
    slide(tab, left, Vector { x: 150.0, y: 400.0 })
    tab.finger_up(finger: left)
    tab.click("Show all")
  }

  expect arms(tab) == makers_arms
  tab.click("Run")
  wait(2.5s)
  expect tab.texts(role(:timer)) == ["Bell in 13 s"]
}

test "however a pinch ends, one finger then drags a planet, and neither pans nor zooms" {
  set_time_limit(2m)
  tab = open_page(390, 800, has_touch: true)
  tab.click("Pause")
  (first, second) = (spot_for(tab, :planet, 1), spot_for(tab, :paper, 2))
  land(tab, 1, first)

  // The fixer ends the drag, but the finger is still on the sheet.
  if each(false, true) { tab.press("f") }
  wait(100ms)
  land(tab, 2, second)
  spread(tab, first, second, 20.0)
  if each(false, true) {
    tab.cancel_touch()
  } else {
    for finger in [2, 1] { tab.finger_up(finger: finger) }
  }

  (sheet, vesper) = (tab.bounding_box(css(".drawing")), place_of(tab, on_sheet("vesper")))
  expect zoom(tab) > 1.1
  for length in [110, 110, 200] {
    land(tab, 1, spot_at(tab, vesper))
    slide(tab, 1, spot_at(tab, vesper.times(F64(length) / 110.0)))
    tab.finger_up()
  }

  expect tab.value("Arm") == "200" and tab.bounding_box(css(".drawing")) == sheet
}

type Look = zoom_key | pan_key | resize | pinch

fn look(tab: BrowserTab, how: Look) {
  match how {
    :zoom_key => tab.press_in(role(:group, "The sheet"), "+")
    :pan_key => tab.press_in(role(:group, "The sheet"), "right")
    :resize => tab.resize(1100, 640)
    :pinch => {
      (first, second) = (Vector { x: 60.0, y: 500.0 }, Vector { x: 160.0, y: 600.0 })
      land(tab, 1, first)
      land(tab, 2, second)
      spread(tab, first, second, 30.0)
      for finger in [1, 2] { tab.finger_up(finger: finger) }
    }
  }
}

test "whatever moves the sheet under a hand that holds a planet leaves its arm as it was" {
  set_time_limit(2m)
  tab = open_page(1280, 800, has_touch: true)
  tab.click("Zoom in")
  (how, length) = (Look.all[each(0..4)], each(110.0, 150.0))
  vesper = place_of(tab, on_sheet("vesper"))
  (start, end) = (spot_at(tab, vesper), spot_at(tab, vesper.times(length / 110.0)))
  (sheet, stage) = (tab.bounding_box(css(".drawing")), tab.bounding_box(css(".stage")))
  tab.point_at(css(".stage"), start.x, start.y)
  tab.pointer_down()
  tab.point_at(css(".stage"), end.x, end.y)
  expect tab.value("Arm") == "{length}"
  look(tab, how)
  expect tab.bounding_box(css(".drawing")) != sheet

  // No hand is quite still.
  tab.point_at(css("html"), stage.x + end.x + 1.0, stage.y + end.y)
  tab.pointer_up()
  wait(2.5s)
  expect tab.texts(css("[role=timer], #length")) == ["Bell in 13 s", "110 mm"]
}

test "a resize undoes a drag in a rehearsal, whose board and forecast go back with it" {
  set_time_limit(2m)
  tab = open_page(1440, 900)
  tab.click("Rehearse")
  rime = place_of(tab, on_sheet("rime"))
  point_at_place(tab, rime)
  tab.pointer_down()
  point_at_place(tab, rime.times(85.0 / 250.0))
  expect tab.texts(css("#length, .forecast b")) == ["85 mm", "Rime"]
  expect board_row(tab, "sums") == "193 225 219 135 62 208"
  tab.resize(1400, 800)
  tab.pointer_up()
  expect tab.texts(css("#length, .forecast b")) == ["250 mm", "Bombast"]
  expect board_row(tab, "sums") == "107 155 181 140 76 33" and moment(tab) == "At the bell"
}

// Taps so many times where a button now stands, and gives the zoom after each.
fn tap_in_place(tab: BrowserTab, button: Str, taps: Size, pause: Duration) -> List<F64> {
  (box, stage) = (tab.bounding_box(button), tab.bounding_box(css(".stage")))
  spot = Vector { x: box.x - stage.x + box.width / 2.0, y: box.y - stage.y + box.height / 2.0 }
  List.filled_by(taps, _ => {
    land(tab, 1, spot)
    tab.finger_up()
    wait(pause)
    zoom(tab)
  })
}

test "slow or quick taps on one spot go on zooming the same way" {
  set_time_limit(2m)
  (width, height) = each((390, 800), (768, 1024), (1440, 900))
  tab = open_page(width, height, has_touch: true)
  pause = each(1s, 0s)
  expect tap_in_place(tab, "Zoom in", 4, pause) == [2.0, 4.0, 4.0, 4.0]
  expect tap_in_place(tab, "Zoom out", 3, pause) == [2.0, 1.0, 1.0]
}

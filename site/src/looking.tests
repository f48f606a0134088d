// Pinching, zooming and resizing, none of which may rig the race.
import test_tabs { BrowserTab, css, open_blank_tab, role, wait }
import ./boxes { Vector }
import ./reading { on_sheet, transform_of }
import ./planets { Planet }

with test_tabs

fn open_touch_screen(width: Int = 390, height: Int = 800) -> BrowserTab {
  tab = open_blank_tab()
  tab.add_touch_screen()
  tab.set_frame_rate(4)
  tab.resize(width, height)
  tab.visit("/")
  tab
}

// How many times its size the sheet is.
fn zoom(tab: BrowserTab) -> F64 {
  (sheet, frame) = (tab.bounding_box(css(".drawing")), tab.bounding_box(role(:group, "The sheet")))
  (100.0 * sheet.width / frame.width).round() / 100.0
}

// A spot is in pixels from the stage's corner, so that it stays put while the sheet is zoomed.
fn spot_at(tab: BrowserTab, mm: Vector) -> Vector {
  (sheet, stage) = (tab.bounding_box(css(".drawing")), tab.bounding_box(css(".stage")))
  Vector {
    x: sheet.x - stage.x + sheet.width / 2.0,
    y: sheet.y - stage.y + sheet.height / 2.0,
  }.plus(mm.times(min(sheet.width, sheet.height) / 1090.0))
}

fn place_of(tab: BrowserTab, selector: Str) -> Vector {
  numbers = transform_of(tab, selector)
  Vector { x: numbers[0], y: numbers[1] }
}

fn land(tab: BrowserTab, finger: Int, spot: Vector) {
  tab.finger_down(css(".stage"), spot.x, spot.y, finger: finger)
}

fn slide(tab: BrowserTab, finger: Int, spot: Vector) {
  tab.finger_move(css(".stage"), spot.x, spot.y, finger: finger)
}

// Moves fingers 1 and 2 so many pixels away from each other.
fn spread(tab: BrowserTab, first: Vector, second: Vector, pixels: F64) {
  slide(tab, 1, first.toward(second, -pixels))
  slide(tab, 2, second.toward(first, -pixels))
}

fn arms(tab: BrowserTab) -> Text {
  Planet.all
    .map(planet => {
      tab.click(role(:tab, planet.title))
      tab.value("Arm")
    })
    .join(" ")
}

const makers_arms = "75 110 145 180 215 250"

test "a pinch that starts or ends on Vesper zooms the sheet, and rigs nothing" {
  set_time_limit(2m)
  tab = open_touch_screen()
  tab.click("Pause")
  vesper = spot_at(tab, place_of(tab, on_sheet("vesper")))
  moss = spot_at(tab, place_of(tab, on_sheet("moss")))
  paper = spot_at(tab, place_of(tab, on_sheet("vesper")).times(-3.0))
  (first, second) = each((vesper, paper), (paper, vesper), (vesper, moss))
  land(tab, 1, first)
  land(tab, 2, second)
  spread(tab, first, second, 40.0)
  for finger in [1, 2] { tab.finger_up(finger: finger) }
  wait(2s)
  expect zoom(tab) > 1.4 and arms(tab) == makers_arms
  expect tab.texts(css("[role=timer], .waiting, .forecast b")) == ["Bell in 15 s", "Run", "Bombast"]
}

test "a second finger undoes a drag and frees the clock, and the first then drags nothing" {
  set_time_limit(2m)
  tab = open_touch_screen()
  vesper = place_of(tab, on_sheet("vesper"))
  land(tab, 1, spot_at(tab, vesper))
  slide(tab, 1, spot_at(tab, vesper.times(200.0 / 110.0)))
  expect tab.value("Arm") == "200"
  land(tab, 2, spot_at(tab, vesper.times(-3.0)))
  wait(2.5s)
  expect tab.texts(css("[role=timer], #length")) == ["Bell in 13 s", "110 mm"]
  tab.finger_up(finger: 2)
  slide(tab, 1, spot_at(tab, vesper.times(2.2)))
  tab.finger_up(finger: 1)
  expect tab.value("Arm") == "110"
  wait(13s)
  tab.click("See the count")
  expect tab.texts(css(".verdict"))[0].starts_with("Bombast won")
  expect tab.texts(css(".count .sums td")).join(" ") == "107 155 181 140 76 33"
}

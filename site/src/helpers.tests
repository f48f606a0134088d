// Helpers with which the page tests open the page, work it and read its drawing.
import test_tabs { BrowserTab, becomes_true, css, open_blank_tab, role }
import ./planets { Planet }
import ./svg_text { numbers_in, points_in }
import ./vector { Vector }

// Four frames a second are enough to keep the machine in step with the clock. Each bell takes
// one frame more, which shows the final readings.
pub fn open_page(width: Int = 1280, height: Int = 800, has_touch: Bool = false) -> BrowserTab {
  tab = open_blank_tab()
  if has_touch { tab.add_touch_screen() }
  tab.resize(width, height)
  tab.set_frame_rate(4)
  tab.visit("/")
  tab
}

// The numbers in an element's transform, such as "translate(3 4)" or "rotate(90)".
pub fn transform_of(tab: BrowserTab, selector: Str) -> List<F64> {
  numbers_in(tab.attribute(css(selector), "transform") else panic("{selector} has no transform"))
}

// Where an element has been moved to, in millimeters.
pub fn place_of(tab: BrowserTab, selector: Str) -> Vector {
  [x, y] = transform_of(tab, selector) else panic("{selector} isn't just moved")
  Vector { x, y }
}

// How far an element has been turned, in degrees.
pub fn angle_of(tab: BrowserTab, selector: Str) -> F64 {
  [degrees] = transform_of(tab, selector) else panic("{selector} isn't just turned")
  degrees
}

pub fn point_at_place(tab: BrowserTab, place: Vector) {
  tab.point_at(css(".drawing"), place.x, place.y)
}

// The drawing is a square of 1,090 mm, which just fits in its box.
pub fn pixels_per_mm(tab: BrowserTab) -> F64 {
  sheet = tab.bounding_box(css(".drawing"))
  min(sheet.width, sheet.height) / 1090.0
}

pub fn on_sheet(planet: Str) -> Text { ".candidate[data-planet={planet}]" }

pub fn in_pencil(planet: Str) -> Text { ".pencil[data-planet={planet}]" }

pub fn places(tab: BrowserTab, drawn: Str) -> List<Vector> {
  Planet.all.map(planet => place_of(tab, "{drawn}[data-planet={planet.name}]"))
}

pub fn gap(tab: BrowserTab, first: Str, second: Str) -> F64 {
  place_of(tab, first).minus(place_of(tab, second)).length()
}

pub fn number_in(tab: BrowserTab, selector: Str, attribute: Str) -> F64 {
  tab.attribute(css(selector), attribute)?.to_float() else panic("{attribute} isn't a number")
}

pub fn hurry_to_bell(tab: BrowserTab) {
  tab.click("Hurry")
  expect becomes_true(10s, () => tab.attribute("Hurry", "aria-pressed") == "false")
}

// Gives all six 8 teeth, clockwise, and leaves Rime chosen.
pub fn set_all_in_step(tab: BrowserTab, length: Int) {
  for planet in Planet.all {
    tab.click(role(:tab, planet.title))
    tab.click("8 teeth")
    tab.type("Arm", "{length}")
    if not tab.is_visible("Clockwise") { tab.click("Reverse") }
  }
}

// The chosen planet's teeth, length and direction.
pub fn shown_setting(tab: BrowserTab) -> List<Text> {
  tab.texts(css(".tray [aria-pressed=true], #length, #direction"))
}

// The forecast's first sentence, which names the winner.
pub fn forecast(tab: BrowserTab) -> Text { tab.texts(css(".forecast p"))[0] }

// The "votes" or the "sums" on the page's own board.
pub fn board_row(tab: BrowserTab, name: Str) -> Text {
  tab.texts(css(".hustings .{name} td")).join(" ")
}

// Every reading, count of votes and sum on the board that's inside an element.
pub fn board_in(tab: BrowserTab, selector: Str) -> List<Text> {
  figures = tab.texts(css("{selector} .gauge, {selector} .votes td, {selector} .sums td"))
  expect figures.size == 42
  figures
}

// Whom each voter's arrow points at, or "-" if it has none. `drawn` selects the planets that the
// arrows have to join.
pub fn arrows(tab: BrowserTab, drawn: Str) -> Text {
  choices = Planet.all.map(voter => {
    ballot = ".ballot[data-from={voter.name}]"
    if tab.count(css(ballot)) == 0 { return "-" }
    name = tab.attribute(css(ballot), "data-to") else ""
    choice = Planet.from_name(name) else panic("the arrow is to nobody")
    path = tab.attribute(css(ballot), "d") else ""
    curve = points_in(path)
    for (planet, end) in [(voter, curve[0]), (choice, curve[3])] {
      place = place_of(tab, "{drawn}[data-planet={planet.name}]")
      expect place.minus(end).length() < planet.radius + 6.0
    }

    name
  })

  choices.join(" ")
}

// Moves a rehearsal's slider to so long before the bell.
pub fn slide_to(tab: BrowserTab, before_bell: Duration) {
  last = number_in(tab, "#cue", "max").to_int_clamped()
  tab.type("Moment to rehearse", "{last - before_bell.ms() / 50}")
}

// The moment that a rehearsal shows, or nothing while it's closed.
pub fn moment(tab: BrowserTab) -> Text { tab.texts(css(".prompter h2 small")).join("") }

// Presses a place on the sheet, and returns the name of the planet that's then chosen.
pub fn chosen_by_press(tab: BrowserTab, place: Vector) -> Text {
  point_at_place(tab, place)
  tab.pointer_down()
  tab.pointer_up()
  tab.texts(css("[role=tab][aria-selected=true]"))[0]
}

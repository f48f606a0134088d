// The fingers on the sheet. One may drag a planet, but two always pinch.
import browser
import ./session

// Where it is, in pixels from the window's corner.
data Finger { id: Int, x: F64, y: F64 }

// The fingers that pan and zoom the sheet.
var looking = Set<Int>()

// A lone finger that landed on a planet, and so was kept from panning the sheet.
var on_planet: Finger? = none

// Whether this is a finger, and another is already down.
pub fn makes_pinch(event: PointerEvent) -> Bool {
  event.touch and (@on_planet is not none or @looking.size > 0)
}

pub fn land_on_planet(event: PointerEvent) {
  if event.touch {
    @on_planet = Finger { id: event.id, x: event.client_x, y: event.client_y }
  }
}

pub fn follow(event: PointerEvent) {
  if @on_planet?.id == event.id { land_on_planet(event) }
}

pub fn land_to_look(event: PointerEvent) {
  if not event.touch { return }
  @looking.add(event.id)
  if @on_planet.take() is some(finger) {
    session.lose_pointer(finger.id)
    join_pinch(finger)
  }
}

pub fn lift(event: PointerEvent) {
  _ = @looking.swap_remove(event.id)
  if @on_planet?.id == event.id { @on_planet = none }
}

// Zoomable never heard this finger land, so it's told that it has just come down on bare paper.
action join_pinch(finger: Finger) {
  overlap if running

  sheet = document.query_selector(".drawing") else panic("the sheet is always on the page")
  _ = await sheet.dispatch_event(
    browser.PointerEvent(
      "pointerdown",
      pointer_id: finger.id,
      pointer_type: "touch",
      client_x: finger.x,
      client_y: finger.y,
      buttons: 1,
      bubbles: true,
    )
  )
}

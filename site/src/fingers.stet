// Which fingers are on the sheet, and which of them the zooming frame has heard of.
import browser

// Where it is, in pixels from the window's corner.
pub data Finger { id: Int, x: F64, y: F64 }

// The fingers that pan and zoom the sheet.
var looking = Set<Int>()

// A lone finger that landed on a planet, and so was kept from the frame. It's remembered for as
// long as it's down, with or without a drag, since a second finger would make a pinch with it.
var withheld: Finger? = none

// Whether this is a finger, and another is already down.
pub fn makes_pinch(event: PointerEvent) -> Bool {
  event.touch and (@withheld is not none or @looking.size > 0)
}

pub fn withhold(event: PointerEvent) {
  if event.touch {
    @withheld = Finger { id: event.id, x: event.client_x, y: event.client_y }
  }
}

pub fn follow(event: PointerEvent) {
  if @withheld?.id == event.id { withhold(event) }
}

// If a finger was withheld, this returns it, and it has to join the pinch.
pub fn land_to_look(event: PointerEvent) -> Finger? {
  if not event.touch { return none }
  @looking.add(event.id)
  @withheld.take()
}

pub fn lift(event: PointerEvent) {
  _ = @looking.swap_remove(event.id)
  if @withheld?.id == event.id { @withheld = none }
}

// Zoomable never heard this finger land, so it's told that it has just come down on bare paper.
pub action join_pinch(finger: Finger) {
  overlap if running

  sheet = document.query_selector(".drawing") else panic("the sheet is always on the page")
  _ = await sheet.dispatch_event(
    browser.PointerEvent(
      "pointerdown",
      pointer_id: finger.id,
      pointer_type: "touch",
      client_x: finger.x,
      client_y: finger.y,
      buttons: 1,
      bubbles: true,
    )
  )
}

// Dragging a planet on the sheet. There's one drag at a time, which sets its arm's length as it
// goes, and holds the clock so that the planet isn't carried out from under the hand. It ends in
// one of two ways.
//
// - `keep` leaves the arm as it's now set. That's when the pointer is lifted, or the slider, Unrig
//   or the fixer is about to set a length.
// - `undo` puts the arm back. That's when the browser takes the pointer away, the window is left, a
//   second finger lands, or the sheet moves under the hand.
import page
import extra/zoomable { Zoomable }
import ./aim { mm_per_pixel, place_on_sheet, planet_meant }
import ./drag { Drag }
import ./fingers
import ./geometry { Point, mm_between, to_mm }
import ./session
import ./tagging

// A press that strays no further than this is only a click.
const slack_pixels = 5.0

var current: Drag? = none

// Where a pointer was last seen over the planets.
var pointer = Point {}

pub live is_under_way = @current is not none

// The planet that's being dragged, or else the one that a press would take.
pub live aimed_at =
  @current?.planet else planet_meant(@pointer, session.orrery.places(), tagging.tags)

// This goes round the planets, and hears every press on one.
pub view Draggable(children: view(), ...g) {
  <g
    on.pointerdown={press(event)}
    on.pointermove={follow(event)}
    on.pointerup={release(event)}
    on.pointercancel={undo_for(event.id)}
    on.lostpointercapture={undo_for(event.id)}
    ...
  >
    children()
  </g>
}

// This goes round the sheet, which it zooms and pans. It hears the presses that `press` lets by.
pub view Pinchable(children: view()) {
  <Zoomable
    label="The sheet"
    most={4.0}
    fills={true}
    on.pointerdown={press_to_look(event)}
    on.pointerup={fingers.lift(event)}
    on.pointercancel={fingers.lift(event)}
  >
    children()
  </Zoomable>
}

fn press(event: PointerEvent) {
  if event.button != 0 or fingers.makes_pinch(event) { return }

  // Otherwise the same drag would also pan the sheet.
  event.stop_propagation()
  fingers.withhold(event)
  sheet = sheet_box()
  @pointer = place_on_sheet(sheet, event.client_x, event.client_y)
  if @is_under_way { return }

  planet = @aimed_at
  session.choose(planet)
  arm = session.orrery.race.machine.arm(planet)
  @current = Drag {
    planet,
    pointer_id: event.id,
    sheet,
    length: arm.setting.length,
    extent_mm: to_mm(arm.extent),
    radius_mm: pointer_radius_mm(),
    slack_mm: slack_pixels * mm_per_pixel(sheet),
  }
}

fn follow(event: PointerEvent) {
  undo_if_sheet_moved()
  fingers.follow(event)
  @pointer = place_on_sheet(sheet_box(), event.client_x, event.client_y)

  var drag = @current else return
  if drag.pointer_id != event.id { return }
  length = drag.move_to(pointer_radius_mm())
  session.set_length(drag.planet, length)
  @current = drag
}

fn release(event: PointerEvent) {
  undo_if_sheet_moved()
  if @current?.pointer_id == event.id { keep() }
}

// A drag goes on setting its arm's length, so whatever else sets lengths has to call this first.
pub fn keep() { @current = none }

fn undo() {
  if @current.take() is some(drag) { session.set_length(drag.planet, drag.length) }
}

// A pointer can only end its own drag.
fn undo_for(pointer_id: Int) {
  if @current?.pointer_id == pointer_id { undo() }
}

// Otherwise a zoom, a pan or a resize would stretch the arm, by moving the sheet under the hand.
fn undo_if_sheet_moved() {
  if @current is some(drag) and drag.sheet != sheet_box() { undo() }
}

// Two fingers always pinch, even if the first was dragging.
fn press_to_look(event: PointerEvent) {
  first = fingers.land_to_look(event) else return
  undo_for(first.id)
  fingers.join_pinch(first)
}

// A button that's released in another window may never be reported.
task undo_on_blur {
  loop {
    await Window.wait_for(["blur"])
    undo()
  }
}

fn pointer_radius_mm() -> F64 { mm_between(@pointer, session.orrery.axle()) }

fn sheet_box() -> page.Rect {
  page.rect(".drawing") else panic("the planets are always on the sheet")
}

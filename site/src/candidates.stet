// The planets on the sheet, with their little gauges and the company that they're keeping.
import page
import ./aim { handle_radius, mm_per_pixel, place_on_sheet, planet_meant }
import ./bodies { Body }
import ./drafting { line_between, moved_to }
import ./fingers
import ./geometry { Point, mm_between }
import ./goodwill { closeness }
import ./names { Leaders, Name }
import ./planets { Planet }
import ./session
import ./tubes { Tubes }

// A press that strays no further than this is only a click.
const slack_pixels = 5.0

pub view Candidates() {
  <Leaders places={session.orrery.places()} tags={session.tags}/>

  // The gauges go underneath, so that they never hide a passing planet.
  for voter in Planet.all {
    <g data-tubes={voter.name} transform={moved_to(session.orrery.place(voter))}>
      <Tubes voter={voter} tags={session.tags}/>
    </g>
  }
  for i, planet in Planet.all key i {
    for other in Planet.all[..i] { <Handshake first={other} second={planet}/> }
  }
  <Planets/>
}

view Handshake(first: Planet, second: Planet) {
  (from, to) = (session.orrery.place(first), session.orrery.place(second))
  company = closeness(from, to)

  if company > 0 {
    <g class="handshake" data-pair="{first.name}-{second.name}">
      <path class="glow" d={line_between(from, to)} stroke-opacity={F64(company) / 400.0}/>
      <path class="dots" d={line_between(from, to)}/>
    </g>
  }
}

view Planets() {
  var pointer = Point {}
  var sheet_at_seizure: page.Rect? = none
  live aimed_at = planet_meant(@pointer, session.orrery.places(), session.tags)

  fn seize(event: PointerEvent) {
    if event.button != 0 or fingers.makes_pinch(event) { return }

    // Otherwise the same drag would also pan the sheet.
    event.stop_propagation()
    fingers.land_on_planet(event)
    if session.in_hand is none { @sheet_at_seizure = sheet_box() }
    @pointer = place_on_sheet(sheet_box(), event.client_x, event.client_y)
    radius_mm = mm_between(@pointer, session.orrery.axle())
    session.seize(@aimed_at, event.id, radius_mm, slack_pixels * mm_per_pixel(sheet_box()))
  }

  // Otherwise a zoom, a pan or a resize would pull the arm, by moving the sheet under the hand.
  fn cancel_if_sheet_moved() {
    if @sheet_at_seizure != sheet_box() { session.cancel_pull() }
  }

  fn follow(event: PointerEvent) {
    cancel_if_sheet_moved()
    fingers.follow(event)
    @pointer = place_on_sheet(sheet_box(), event.client_x, event.client_y)
    session.pull(event.id, mm_between(@pointer, session.orrery.axle()))
  }

  <g
    class="planets"
    on.pointerdown={seize(event)}
    on.pointermove={follow(event)}
    on.pointerup={
      cancel_if_sheet_moved()
      session.let_go(event.id)
    }
    on.pointercancel={session.lose_pointer(event.id)}
    on.lostpointercapture={session.lose_pointer(event.id)}
  >
    for planet in Planet.all {
      <Candidate planet={planet} is_aimed_at={planet == (session.in_hand else @aimed_at)}/>
    }
  </g>
}

view Candidate(planet: Planet, is_aimed_at: Bool) {
  <g
    class="candidate"
    data-planet={planet.name}
    style.color={planet.color}
    transform={moved_to(session.orrery.place(planet))}
  >
    <circle class="handle" class.aimed-at={is_aimed_at} r={handle_radius}/>
    <Body planet={planet}/>
    <Name planet={planet} tags={session.tags}/>
  </g>
}

fn sheet_box() -> page.Rect {
  page.rect(".drawing") else panic("the planets are always on the sheet")
}

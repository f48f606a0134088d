// The planets on the sheet, with their little gauges and the company that they're keeping.
import page
import ./bodies { Body }
import ./drafting { line_between, moved_by, moved_to }
import ./fingers
import ./geometry { Point, half_width, mm_between }
import ./goodwill { closeness }
import ./grip { planet_at }
import ./names { Leaders, Name }
import ./planets { Planet }
import ./session
import ./vector { Vector }

// A press that strays no further than this is only a click.
const slack_pixels = 5.0

const handle_radius = 38.0

const tube_width = 7.0
const tube_height = 25.0

pub view Candidates() {
  <Leaders places={session.orrery.places()} tags={session.tags}/>

  // The gauges go underneath, so that they never hide a passing planet.
  for voter in Planet.all {
    <g data-tubes={voter.name} transform={moved_to(session.orrery.place(voter))}>
      <Tubes voter={voter}/>
    </g>
  }
  for i, planet in Planet.all key i {
    for other in Planet.all[..i] { <Handshake first={other} second={planet}/> }
  }
  <Planets/>
}

view Handshake(first: Planet, second: Planet) {
  (from, to) = (session.orrery.place(first), session.orrery.place(second))
  company = closeness(from, to)

  if company > 0 {
    <g class="handshake" data-pair="{first.name}-{second.name}">
      <path class="glow" d={line_between(from, to)} stroke-opacity={F64(company) / 400.0}/>
      <path class="dots" d={line_between(from, to)}/>
    </g>
  }
}

// Handles and names overlap in a close pass, so it's where a press lands that says which planet
// it's for, and not which element it hits.
view Planets() {
  var pointer = Point {}
  var sheet_at_seizure: page.Rect? = none
  live aimed_at = planet_meant(@pointer)

  fn seize(event: PointerEvent) {
    if event.button != 0 or fingers.makes_pinch(event) { return }

    // Otherwise the same drag would also pan the sheet.
    event.stop_propagation()
    fingers.land_on_planet(event)
    if session.in_hand is none { @sheet_at_seizure = sheet_box() }
    @pointer = place_on_sheet(event)
    radius_mm = mm_between(@pointer, session.orrery.axle())
    session.seize(@aimed_at, event.id, radius_mm, slack_pixels * mm_per_pixel(sheet_box()))
  }

  // Otherwise a zoom, a pan or a resize would pull the arm, by moving the sheet under the hand.
  fn cancel_if_sheet_moved() {
    if @sheet_at_seizure != sheet_box() { session.cancel_pull() }
  }

  fn follow(event: PointerEvent) {
    cancel_if_sheet_moved()
    fingers.follow(event)
    @pointer = place_on_sheet(event)
    session.pull(event.id, mm_between(@pointer, session.orrery.axle()))
  }

  <g
    class="planets"
    on.pointerdown={seize(event)}
    on.pointermove={follow(event)}
    on.pointerup={
      cancel_if_sheet_moved()
      session.let_go(event.id)
    }
    on.pointercancel={session.lose_pointer(event.id)}
    on.lostpointercapture={session.lose_pointer(event.id)}
  >
    for planet in Planet.all {
      <Candidate planet={planet} is_aimed_at={planet == (session.in_hand else @aimed_at)}/>
    }
  </g>
}

view Candidate(planet: Planet, is_aimed_at: Bool) {
  <g
    class="candidate"
    data-planet={planet.name}
    style.color={planet.color}
    transform={moved_to(session.orrery.place(planet))}
  >
    <circle class="handle" class.aimed-at={is_aimed_at} r={handle_radius}/>
    <Body planet={planet}/>
    <Name planet={planet} tags={session.tags}/>
  </g>
}

// A name may stand well away from its planet, and a press out there is for the name's owner.
fn planet_meant(pointer: Point) -> Planet {
  places = session.orrery.places()
  nearest = planet_at(pointer, places)
  if places.any(place => mm_between(pointer, place) <= handle_radius) { return nearest }
  named = Planet.all.first_where(planet => {
    spot = Vector.to(pointer.seen_from(places[Int(planet)]))
    session.tags.name(planet).nearest_to(spot) == spot
  })

  named else nearest
}

fn sheet_box() -> page.Rect {
  page.rect(".drawing") else panic("the planets are always on the sheet")
}

fn mm_per_pixel(box: page.Rect) -> F64 { 2.0 * half_width / min(box.width, box.height) }

fn place_on_sheet(event: PointerEvent) -> Point {
  box = sheet_box()
  x = (event.client_x - box.x - box.width / 2.0) * mm_per_pixel(box)
  y = (event.client_y - box.y - box.height / 2.0) * mm_per_pixel(box)
  Point.from_mm(x, y)
}

// A voter carries a tube for each of its rivals, with a bead over the one that has its vote.
view Tubes(voter: Planet) {
  live rivals = Planet.all.filter(planet => planet != voter)
  live width = tube_width * F64(@rivals.size)
  live vote = session.poll.vote(voter)
  live name = session.tags.name(voter)
  live corner = @name.middle.minus(Vector { x: @width / 2.0, y: @name.half.y + 4.0 })

  <g transform="{moved_by(@corner)} scale(1 -1)">
    <path class="rack" d="M-2 -2 V{tube_height + 1.0} H{@width + 2.0} V-2 Z"/>
    for i, rival in @rivals key i {
      middle = tube_width * (F64(i) + 0.5)
      level = tube_height * F64(session.poll.reading(voter, rival)) / 100.0
      <rect data-for={rival.name} x={middle - 2.75} width="5.5" height={level} fill={rival.color}/>
      if @vote == some(rival) {
        <circle data-for={rival.name} cx={middle} cy={tube_height + 6.0} r="4" fill={rival.color}/>
      }
    }
  </g>
}

// The planets on the sheet, with their little gauges and the company that they're keeping.
import ./aim { handle_radius }
import ./bodies { Body }
import ./drafting { line_between, moved_to }
import ./dragging { Draggable }
import ./goodwill { closeness }
import ./names { Leaders, Name }
import ./planets { Planet }
import ./session
import ./tagging
import ./tubes { Tubes }

pub view Candidates() {
  <Leaders places={session.orrery.places()} tags={tagging.tags}/>

  // The gauges go underneath, so that they never hide a passing planet.
  for voter in Planet.all {
    <g data-tubes={voter.name} transform={moved_to(session.orrery.place(voter))}>
      <Tubes voter={voter} name={tagging.tags.name(voter)}/>
    </g>
  }
  for i, planet in Planet.all key i {
    for other in Planet.all[..i] { <Handshake first={other} second={planet}/> }
  }
  <Draggable class="planets">
    for planet in Planet.all {
      <Candidate planet={planet} is_aimed_at={planet == dragging.aimed_at}/>
    }
  </Draggable>
}

view Handshake(first: Planet, second: Planet) {
  (from, to) = (session.orrery.place(first), session.orrery.place(second))
  company = closeness(from, to)

  if company > 0 {
    <g class="handshake" data-pair="{first.name}-{second.name}">
      <path class="glow" d={line_between(from, to)} stroke-opacity={F64(company) / 400.0}/>
      <path class="dots" d={line_between(from, to)}/>
    </g>
  }
}

view Candidate(planet: Planet, is_aimed_at: Bool) {
  <g
    class="candidate"
    data-planet={planet.name}
    style.color={planet.color}
    transform={moved_to(session.orrery.place(planet))}
  >
    <circle class="handle" class.aimed-at={is_aimed_at} r={handle_radius}/>
    <Body planet={planet}/>
    <Name planet={planet} tags={tagging.tags}/>
  </g>
}

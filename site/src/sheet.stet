// The drawing in the middle of the page, in which one unit is one millimeter.
import ./apparatus { Apparatus }
import ./ballots { Ballots }
import ./bodies { Crown, OldSun }
import ./candidates { Candidates }
import ./dial { Dial }
import ./drafting { line_between, moved_to }
import ./geometry { half_width }
import ./pencil { Sketch }
import ./petals { Petals }
import ./planets { Planet }
import ./session
import ./tagging

// How long the ballots stay on the sheet after a bell.
const ballots_ms = 3000

pub view Sheet() {
  live shows_ballots = session.orrery.race.elapsed_ms < ballots_ms and not session.is_rehearsing

  <svg
    class="drawing"
    class.rehearsing={session.is_rehearsing}
    viewBox="{-half_width} {-half_width} {2.0 * half_width} {2.0 * half_width}"
    role="img"
    aria-label="A clockwork model of the planets, turning about {session.chronicle.current.ruler_name()}"
  >
    <g id="apparatus" class="real" transform={moved_to(session.orrery.axle())}><Apparatus/></g>
    <Dial/>
    <g class="real">
      <Ink/>
      <g id="axle" transform={moved_to(session.orrery.axle())}>
        if session.orrery.ruler is none { <Crown/> }
        <OldSun is_retired={session.orrery.ruler is not none}/>
      </g>
      if session.orrery.ruler is some(ruler) {
        <g id="throne" transform={moved_to(session.orrery.place(ruler))}>
          <Crown key={session.chronicle.current.number}/>
        </g>
      }
      if @shows_ballots and session.chronicle.current.count is some(poll) {
        <Ballots poll={poll} places={session.orrery.places()}/>
      }
      <Candidates/>
    </g>
    if session.scene is some(scene) { <Sketch key="{tagging.tags.font_size}" scene={scene}/> }
  </svg>
}

view Ink() {
  if session.past.last() is some(last) {
    <Petals key={last.number} class="old-ink" flower={last.flower}/>
  }
  <Petals class="ink" flower={session.chronicle.current.flower}/>

  // A flower grows only once a beat, so these lines join it to the pens in between.
  for pen in Planet.all {
    if session.chronicle.current.flower.trail(pen).end is some(end) {
      <path class="ink" d={line_between(end, session.orrery.place(pen))} stroke={pen.color}/>
    }
  }
}

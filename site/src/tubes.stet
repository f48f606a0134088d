// The little gauges on the sheet. A voter carries a tube for each of its rivals above its name,
// with a bead over the one that has its vote. Lengths are in millimeters.
import ./boxes { Rect }
import ./drafting { moved_by }
import ./planets { Planet }
import ./session
import ./vector { Vector }

const tube_width = 7.0

// From the bottom up, these are the gap above the name, a full tube, and the way from its top to
// the middle of the bead, and on to the bead's top.
const gap_above_name = 4.0
const tube_height = 25.0
const bead_rise = 6.0
const bead_radius = 4.0

// The room that has to be kept clear above each name.
pub const headroom = gap_above_name + tube_height + bead_rise + bead_radius

// It's drawn about the planet's middle, from which `name` is measured too.
pub view Tubes(voter: Planet, name: Rect) {
  live rivals = Planet.all.filter(planet => planet != voter)
  live width = tube_width * F64(@rivals.size)
  live vote = session.poll.vote(voter)
  live corner = name.middle.minus(Vector { x: @width / 2.0, y: name.half.y + gap_above_name })

  <g transform="{moved_by(@corner)} scale(1 -1)">
    <path class="rack" d="M-2 -2 V{tube_height + 1.0} H{@width + 2.0} V-2 Z"/>
    for i, rival in @rivals key i {
      middle = tube_width * (F64(i) + 0.5)
      level = tube_height * F64(session.poll.reading(voter, rival)) / 100.0
      <rect data-for={rival.name} x={middle - 2.75} width="5.5" height={level} fill={rival.color}/>
      if @vote == some(rival) {
        <circle
          data-for={rival.name}
          cx={middle}
          cy={tube_height + bead_rise}
          r={bead_radius}
          fill={rival.color}
        />
      }
    }
  </g>
}

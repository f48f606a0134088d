// An arrow on the sheet from each voter to its choice.
import ./drafting { coordinates, line_between }
import ./election { Poll }
import ./geometry { Point, mm_between }
import ./planets { Planet }
import ./vector { Vector }

const barb_mm = 17.0

// `curve` is a cubic Bézier's four points. `backward` is the way back from its tip, in degrees.
data Arrow { key voter: Planet, choice: Planet, curve: [Point; 4], backward: F64 }

pub view Ballots(poll: Poll, places: [Point]) {
  live cast = arrows_for(poll, places)

  <path class="halo" d={@cast.map(arrow => arrow.path()).join(" ")}/>
  for arrow in @cast {
    <path
      class="ballot"
      data-from={arrow.voter.name}
      data-to={arrow.choice.name}
      d={arrow.path()}
      stroke={arrow.voter.color}
    />
  }
}

pub fn points_along_arrows(poll: Poll, places: [Point]) -> List<Vector> {
  arrows_for(poll, places).flat_map(arrow => List.filled_by(9, i => arrow.point_at(F64(i) / 8.0)))
}

fn arrows_for(poll: Poll, places: [Point]) -> List<Arrow> {
  Planet.all.filter_map(voter => poll.vote(voter).map(choice => Arrow(voter, choice, places)))
}

// An arrow goes from rim to rim. It bows to its left, so that two who back each other have one
// each, and becomes a loop where there's no room between them.
fn Arrow.new(voter: Planet, choice: Planet, places: [Point]) -> Arrow {
  (from, to) = (places[Int(voter)], places[Int(choice)])
  span = mm_between(from, to)
  heading = F64(to.y - from.y).atan2(F64(to.x - from.x)).to_degrees()
  bow = max(115.0 - 0.8 * span, 18.0)
  handle = max(span / 4.0, 55.0 - span / 4.0)
  (leaving, backward) = (heading - bow, heading + 180.0 + bow)
  (tail, tip) = (from.moved(voter.radius, leaving), to.moved(choice.radius + 5.0, backward))
  curve = [tail, tail.moved(handle, leaving), tip.moved(handle, backward), tip]
  Arrow { voter, choice, curve, backward }
}

fn Arrow.point_at(self, share: F64) -> Vector {
  var points = @curve.map(point => Vector.to(point))
  for left in reverse 1..4 {
    for i in 0..left {
      points[i] = points[i].plus(points[i + 1].minus(points[i]).times(share))
    }
  }

  points[0]
}

fn Arrow.path(self) -> Text {
  tip = @curve[3]
  barbs = [-28.0, 28.0].map(turn => line_between(tip.moved(barb_mm, @backward + turn), tip))
  "M{coordinates(@curve[0])} C{@curve[1..].map(coordinates).join(" ")} {barbs.join(" ")}"
}

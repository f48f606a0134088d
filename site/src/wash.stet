// The paper that a closed line encloses. Filling the line itself won't do, since SVG counts a
// line's turns round each spot, and those may cancel. So this finds its outline, which has just one
// turn.
//
// Lengths are in the whole tenths of a millimeter that the line is drawn in. Their products are
// then exact, so strokes that meet at one point are always seen to.
import ./flower { Trail }
import ./vector { Vector }

// How strongly a wash is painted, on the page and in a saved file.
pub const opacity = 0.1

// A straight piece of the line, taken in one direction.
data Stroke { from: Vector, way: Vector }

// A point so far along a stroke, from 0 to 1.
data Footing { stroke: Stroke, share: F64 }

// The strokes are in order of where they start, from left to right, and none is over `widest`
// across.
data Line { strokes: List<Stroke>, widest: F64 }

// The points of an SVG polygon. There are none for an open line.
pub fn outline(trail: Trail) -> Text {
  if not trail.is_closed() { return "" }
  line = Line(trail)

  // This can't be in the middle of another stroke, so the walk is sure to come back and turn there.
  leftmost = line.strokes.first()?.from else return ""

  // Come up to the line from outside, and then walk round it with the outside on the left.
  way = Vector { x: 1.0 }
  first = Footing { stroke: Stroke { from: leftmost.minus(way), way }, share: 0.0 }.next(line)
  var footing = first, points = ""
  loop {
    corner = footing.stroke.from.plus(footing.stroke.way.times(footing.share)).times(0.1)
    points.add("{corner.x.to_fixed(1)},{corner.y.to_fixed(1)} ")
    footing = footing.next(line)
    if footing == first { return points }
  }
}

// Each piece comes twice, since the walk may take it either way.
fn Line.new(trail: Trail) -> Line {
  corners = trail.corners_in_tenths()
  var strokes = List<Stroke>(), widest = 0.0
  for i in 1..corners.size {
    (a, b) = (corners[i - 1], corners[i])
    if a == b { continue }
    strokes.extend([Stroke { from: a, way: b.minus(a) }, Stroke { from: b, way: a.minus(b) }])
    widest = max(widest, (a.x - b.x).abs())
  }

  strokes.sort_by(stroke => (stroke.from.x, stroke.from.y))
  Line { strokes, widest }
}

// All the strokes that could touch this one. Trying every stroke would hold up the page at a bell.
fn Line.near(self, stroke: Stroke) -> [Stroke] {
  (left, right) = (stroke.from.x + min(stroke.way.x, 0.0), stroke.from.x + max(stroke.way.x, 0.0))
  start = @strokes.partition_point(other => other.from.x < left - @widest)
  end = @strokes.partition_point(other => other.from.x <= right + @widest)
  @strokes[start..end]
}

// Takes the first turning to the left. Failing that, it takes the leftmost way on from the end of
// the stroke, which may be straight back.
fn Footing.next(self, line: Line) -> Footing {
  var best: Footing? = none, best_share = 1.0, best_turn = F64.infinity()
  for other in line.near(@stroke) {
    (share, other_share) = @stroke.meeting(other) else continue
    if not (@share < share <= best_share and 0.0 <= other_share < 1.0) { continue }
    turn = rightward(@stroke.way, other.way)
    if share < 1.0 and turn >= 0.0 { continue }
    if share < best_share or turn < best_turn {
      (best, best_share, best_turn) =
        (some(Footing { stroke: other, share: other_share }), share, turn)
    }
  }

  best else panic("there's always the way back")
}

// How far along each of them two strokes meet, or would if they were longer. Two that are in line
// meet at the end of the first.
fn Stroke.meeting(self, other: Stroke) -> (F64, F64)? {
  (gap, slant) = (other.from.minus(@from), @way.cross(other.way))
  if slant != 0.0 {
    return (gap.cross(other.way) / slant, gap.cross(@way) / slant)
  }

  if gap.cross(@way) != 0.0 { return none }
  (1.0, @way.minus(gap).dot(other.way) / other.way.dot(other.way))
}

// This grows with the angle of a turn to the right, from over -2 to 2 for an about-face. Unlike an
// angle, it's exactly the same for any two strokes that point the same way.
fn rightward(before: Vector, after: Vector) -> F64 {
  (ahead, right) = (before.dot(after), before.cross(after))
  size = 1.0 - ahead / (ahead.abs() + right.abs())
  if right < 0.0 { -size } else { size }
}

// What the pens leave on the paper during one reign.
import ./geometry { Point, to_mm }
import ./planets { Planet, planet_count }

// One pen's line. It's kept as an SVG polyline's points, since it's drawn far more often than it
// grows. Its ends are none until the pen has touched the paper.
pub data Trail { points: Text = "", start: Point? = none, end: Point? = none }

// Only a line that closes on itself can hold a wash of color.
pub fn Trail.is_closed(self) -> Bool { @start == @end }

pub type Flower { trails: List<Trail>, pub readonly radius_mm: F64 = 0.0 }
  claim @trails.size == planet_count

pub fn Flower.new() -> Flower { Flower { trails: List.filled(planet_count, Trail {}) } }

pub fn Flower.trail(self, pen: Planet) -> read Trail { @trails[Int(pen)] }

pub spec fn Flower.is_blank(self) -> Bool {
  every trail in @trails { trail == Trail {} }
}

pub fn Flower.draw_to(edit self, pen: Planet, place: Point) {
  edit trail = @trails[Int(pen)]
  trail.points.add("{to_mm(place.x).to_fixed(1)},{to_mm(place.y).to_fixed(1)} ")
  if trail.start is none { trail.start = place }
  trail.end = place
  @radius_mm = max(@radius_mm, to_mm(place.x).hypot(to_mm(place.y)))
}

// What the pens leave on the paper during one reign.
import ./geometry { Point, to_mm }
import ./planets { Planet, planet_count }
import ./vector { Vector }

// One pen's line. It's kept as an SVG polyline's points, since it's drawn far more often than it
// grows. Its ends are none until the pen has touched the paper.
pub data Trail { points: Text = "", start: Point? = none, end: Point? = none }

// Only a line that closes on itself can hold a wash of color.
pub fn Trail.is_closed(self) -> Bool { @start == @end }

// A corner is rounded to a tenth of a millimeter, which `corners_in_tenths` relies on.
fn Trail.draw_to(edit self, place: Point) {
  @points.add("{to_mm(place.x).to_fixed(1)},{to_mm(place.y).to_fixed(1)} ")
  if @start is none { @start = place }
  @end = place
}

// The corners just as they're drawn, in whole tenths of a millimeter. They're read back from the
// text, so that no reign has to keep its lines twice.
pub fn Trail.corners_in_tenths(self) -> List<Vector> {
  tenths = @points.replace(",", " ")
    .words()
    .list()
    .map(word => (10.0 * (word.to_float() else panic("a trail has only numbers"))).round())
  tenths.chunks(2).map(pair => Vector { x: pair[0], y: pair[1] })
}

pub type Flower { trails: List<Trail>, pub readonly radius_mm: F64 = 0.0 }
  claim @trails.size == planet_count

pub fn Flower.new() -> Flower { Flower { trails: List.filled(planet_count, Trail {}) } }

pub fn Flower.trail(self, pen: Planet) -> read Trail { @trails[Int(pen)] }

pub spec fn Flower.is_blank(self) -> Bool {
  every trail in @trails { trail == Trail {} }
}

pub fn Flower.draw_to(edit self, pen: Planet, place: Point) {
  @trails[Int(pen)].draw_to(place)
  @radius_mm = max(@radius_mm, to_mm(place.x).hypot(to_mm(place.y)))
}

test "a trail's corners come back exactly as they were drawn, in whole tenths" {
  var trail = Trail {}
  for place in [Point { x: 1234, y: -7 }, Point { x: -43_000, y: 29 }] { trail.draw_to(place) }
  expect trail.points == "12.3,-0.1 -430.0,0.3 "
  expect trail.corners_in_tenths() == [Vector { x: 123.0, y: -1.0 }, Vector { x: -4300.0, y: 3.0 }]
}

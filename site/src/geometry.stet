// Places are counted in whole hairs, so that changing the point of view loses nothing to rounding.
pub const hairs_per_mm = 100

// The sheet has room for two of the longest arms end to end, so the scale never has to change.
pub const half_width = 545.0

// The crown's rays reach this far from the middle of its wearer, and the names keep outside them.
pub const crown_radius = 66.0

// A place on the sheet or in the machine, in hairs, with y pointing down.
pub data Point { x: Int = 0, y: Int = 0 }

pub fn Point.polar(hairs: Int, degrees: F64) -> Point {
  angle = degrees.to_radians()
  Point { x: nearest_hair(F64(hairs) * angle.cos()), y: nearest_hair(F64(hairs) * angle.sin()) }
}

pub fn Point.from_mm(x: F64, y: F64) -> Point {
  Point { x: nearest_hair(x * F64(hairs_per_mm)), y: nearest_hair(y * F64(hairs_per_mm)) }
}

fn nearest_hair(hairs: F64) -> Int { hairs.round().to_int_clamped() }

// Where this point is for someone who takes `center` to be the middle of everything.
pub fn Point.seen_from(self, center: Point) -> Point {
  Point { x: @x - center.x, y: @y - center.y }
}

pub fn Point.moved(self, mm: F64, degrees: F64) -> Point {
  step = Point.polar(nearest_hair(mm * F64(hairs_per_mm)), degrees)
  Point { x: @x + step.x, y: @y + step.y }
}

pub fn squared_distance(a: Point, b: Point) -> Int {
  (a.x - b.x) * (a.x - b.x) + (a.y - b.y) * (a.y - b.y)
}

pub fn to_mm(hairs: Int) -> F64 { F64(hairs) / F64(hairs_per_mm) }

pub fn mm_between(a: Point, b: Point) -> F64 { to_mm(a.x - b.x).hypot(to_mm(a.y - b.y)) }

expect Point.polar(200, 90.0) == Point { x: 0, y: 200 }
expect squared_distance(Point { x: 1, y: -2 }, Point { x: 4, y: 2 }) == 25

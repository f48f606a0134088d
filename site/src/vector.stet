// A step or a spot in the plane, with y pointing down. It's in millimeters, except in wash.stet,
// which counts in whole tenths. That relies on `plus`, `minus`, `dot` and `cross` being exact for
// whole numbers, so they mustn't divide or round.
import ./geometry { Point, to_mm }

pub data Vector { x: F64 = 0.0, y: F64 = 0.0 }

pub fn Vector.to(place: Point) -> Vector { Vector { x: to_mm(place.x), y: to_mm(place.y) } }

pub fn Vector.plus(self, other: Vector) -> Vector { Vector { x: @x + other.x, y: @y + other.y } }

pub fn Vector.minus(self, other: Vector) -> Vector { Vector { x: @x - other.x, y: @y - other.y } }

pub fn Vector.times(self, scale: F64) -> Vector { Vector { x: @x * scale, y: @y * scale } }

pub fn Vector.dot(self, other: Vector) -> F64 { @x * other.x + @y * other.y }

// This is positive if `other` points to the right of this one, and 0 if they're in line.
pub fn Vector.cross(self, other: Vector) -> F64 { @x * other.y - @y * other.x }

pub fn Vector.length(self) -> F64 { (@x * @x + @y * @y).sqrt() }

pub fn Vector.toward(self, goal: Vector, stride: F64) -> Vector {
  way = goal.minus(self)
  if way.length() <= stride { goal } else { @plus(way.times(stride / way.length())) }
}

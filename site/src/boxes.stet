// Upright boxes on the sheet, and how to part them. Nothing here has to be exact, so it's all in
// millimeters.
import ./geometry { Point, to_mm }

pub data Vector { x: F64 = 0.0, y: F64 = 0.0 }

pub fn Vector.to(place: Point) -> Vector { Vector { x: to_mm(place.x), y: to_mm(place.y) } }

pub fn Vector.plus(self, other: Vector) -> Vector { Vector { x: @x + other.x, y: @y + other.y } }

pub fn Vector.minus(self, other: Vector) -> Vector { Vector { x: @x - other.x, y: @y - other.y } }

pub fn Vector.times(self, scale: F64) -> Vector { Vector { x: @x * scale, y: @y * scale } }

pub fn Vector.length(self) -> F64 { (@x * @x + @y * @y).sqrt() }

pub fn Vector.toward(self, goal: Vector, stride: F64) -> Vector {
  way = goal.minus(self)
  if way.length() <= stride { goal } else { @plus(way.times(stride / way.length())) }
}

// `half` is from the middle to a corner.
pub data Rect { middle: Vector, half: Vector }

pub fn Rect.nearest_to(self, point: Vector) -> Vector {
  Vector {
    x: point.x.clamp(@middle.x - @half.x, @middle.x + @half.x),
    y: point.y.clamp(@middle.y - @half.y, @middle.y + @half.y),
  }
}

// The shortest move that takes this box off the other.
pub fn Rect.way_off(self, other: Rect) -> Vector {
  apart = @middle.minus(other.middle)
  across = @half.x + other.half.x - apart.x.abs()
  down = @half.y + other.half.y - apart.y.abs()
  if across <= 0.0 or down <= 0.0 { return Vector {} }
  if across < down {
    return Vector { x: if apart.x < 0.0 { -across } else { across } }
  }

  Vector { y: if apart.y < 0.0 { -down } else { down } }
}

// The shortest move that takes this box off a circle.
pub fn Rect.way_off_circle(self, center: Vector, radius: F64) -> Vector {
  gap = @nearest_to(center).minus(center)
  if gap.length() >= radius { return Vector {} }
  if gap.length() > 0.0 { return gap.times(radius / gap.length() - 1.0) }
  @way_off(Rect { middle: center, half: Vector { x: radius, y: radius } })
}

test "a box leaves another by the nearest side, and a circle along its radius" {
  box = Rect { middle: Vector {}, half: Vector { x: 20.0, y: 10.0 } }
  expect box.way_off(Rect { ..box, middle: Vector { x: 37.0, y: 5.0 } }) == Vector { x: -3.0 }
  expect box.way_off(Rect { ..box, middle: Vector { x: 40.0 } }) == Vector {}
  expect box.way_off(box) == Vector { y: 20.0 }
  expect box.way_off_circle(Vector { x: 23.0, y: 14.0 }, 10.0) == Vector { x: -3.0, y: -4.0 }
  expect box.way_off_circle(Vector { x: 23.0, y: 14.0 }, 5.0) == Vector {}
  expect box.way_off_circle(Vector { y: 2.0 }, 5.0) == Vector { y: -13.0 }
}

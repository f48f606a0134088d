// Upright boxes on the sheet, and how to part them. Lengths are in millimeters.
import ./vector { Vector }

// `half` is from the middle to a corner.
pub data Rect { middle: Vector, half: Vector }

pub fn Rect.nearest_to(self, point: Vector) -> Vector {
  Vector {
    x: point.x.clamp(@middle.x - @half.x, @middle.x + @half.x),
    y: point.y.clamp(@middle.y - @half.y, @middle.y + @half.y),
  }
}

// The shortest move that takes this box off the other.
pub fn Rect.way_off(self, other: Rect) -> Vector {
  apart = @middle.minus(other.middle)
  across = @half.x + other.half.x - apart.x.abs()
  down = @half.y + other.half.y - apart.y.abs()
  if across <= 0.0 or down <= 0.0 { return Vector {} }
  if across < down {
    return Vector { x: if apart.x < 0.0 { -across } else { across } }
  }

  Vector { y: if apart.y < 0.0 { -down } else { down } }
}

// The shortest move that takes this box off a circle.
pub fn Rect.way_off_circle(self, center: Vector, radius: F64) -> Vector {
  gap = @nearest_to(center).minus(center)
  if gap.length() >= radius { return Vector {} }
  if gap.length() > 0.0 { return gap.times(radius / gap.length() - 1.0) }
  @way_off(Rect { middle: center, half: Vector { x: radius, y: radius } })
}

test "a box leaves another by the nearest side, and a circle along its radius" {
  box = Rect { middle: Vector {}, half: Vector { x: 20.0, y: 10.0 } }
  expect box.way_off(Rect { ..box, middle: Vector { x: 37.0, y: 5.0 } }) == Vector { x: -3.0 }
  expect box.way_off(Rect { ..box, middle: Vector { x: 40.0 } }) == Vector {}
  expect box.way_off(box) == Vector { y: 20.0 }
  expect box.way_off_circle(Vector { x: 23.0, y: 14.0 }, 10.0) == Vector { x: -3.0, y: -4.0 }
  expect box.way_off_circle(Vector { x: 23.0, y: 14.0 }, 5.0) == Vector {}
  expect box.way_off_circle(Vector { y: 2.0 }, 5.0) == Vector { y: -13.0 }
}

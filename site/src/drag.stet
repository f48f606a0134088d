// The sums for a drag, which sets an arm's length by how far its planet is moved toward or away
// from the axle. dragging.stet says when one begins and ends.
import page
import ./machine { Length, longest_arm, notch_mm, shortest_arm }
import ./planets { Planet }

// When the planet was pressed, the drawing lay in the box `sheet`, the arm was set to `length` and
// had slid as far as `extent_mm`, and the pointer was `radius_mm` from the axle. No hand is quite
// still, so the arm is left alone until the pointer has moved by more than `slack_mm`.
pub data Drag {
  planet: Planet,
  pointer_id: Int,
  sheet: page.Rect,
  length: Length,
  extent_mm: F64,
  radius_mm: F64,
  slack_mm: F64,
  has_moved: Bool = false,
}

// Follows the pointer, and returns the length that the arm should now be set to.
pub fn Drag.move_to(edit self, radius_mm: F64) -> Length {
  claim @has_moved or result == @length

  outward_mm = radius_mm - @radius_mm
  if outward_mm.abs() > @slack_mm { @has_moved = true }
  if not @has_moved { return @length }
  notches = ((@extent_mm + outward_mm) / F64(notch_mm)).round()
  (notches * F64(notch_mm)).to_int_clamped(shortest_arm, longest_arm)
}

test "a drag moves an arm by whole notches, as far as its stops" {
  var drag = Drag {
    planet: :moss,
    pointer_id: 1,
    sheet: page.Rect { x: 0.0, y: 0.0, width: 900.0, height: 900.0 },
    length: 145,
    extent_mm: each(145.0, 146.3),
    radius_mm: 160.0,
    slack_mm: 6.0,
  }

  expect [161.0, 178.0, 0.0, 900.0].map(radius => drag.move_to(radius)) == [145, 165, 60, 250]
}

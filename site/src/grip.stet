// Dragging a planet toward or away from the axle sets the length of its arm.
import ./machine { Length, longest_arm, notch_mm, shortest_arm }
import ./planets { Planet }

// When the planet was seized, its arm was set to `length` and had slid as far as `extent_mm`, and
// the pointer was `radius_mm` from the axle. No hand is quite still, so a press isn't a drag until
// the pointer has moved by more than `slack_mm`.
pub data Grip {
  planet: Planet,
  pointer: Int,
  length: Length,
  extent_mm: F64,
  radius_mm: F64,
  slack_mm: F64,
  is_drag: Bool = false,
}

// Follows the pointer, and returns the length that the arm should now be set to.
pub fn Grip.move_to(edit self, radius_mm: F64) -> Length {
  claim @is_drag or result == @length

  pull_mm = radius_mm - @radius_mm
  if pull_mm.abs() > @slack_mm { @is_drag = true }
  if not @is_drag { return @length }
  notches = ((@extent_mm + pull_mm) / F64(notch_mm)).round()
  (notches * F64(notch_mm)).to_int_clamped(shortest_arm, longest_arm)
}

test "a drag moves an arm by whole notches, as far as its stops" {
  var grip = Grip {
    planet: :moss,
    pointer: 1,
    length: 145,
    extent_mm: each(145.0, 146.3),
    radius_mm: 160.0,
    slack_mm: 6.0,
  }

  expect [161.0, 178.0, 0.0, 900.0].map(radius => grip.move_to(radius)) == [145, 165, 60, 250]
}

// Dragging a planet toward or away from the axle sets the length of its arm.
import ./machine { Length, longest_arm, notch_mm, shortest_arm }
import ./planets { Planet }

// `length` is what the arm was set to when the planet was seized, and `radius_mm` is how far the
// pointer was from the axle then.
pub data Grip { planet: Planet, pointer: Int, length: Length, radius_mm: F64 }

// The arm changes by as much as the pointer has moved, so a plain click changes nothing.
pub fn Grip.length_at(self, radius_mm: F64) -> Length {
  notches = ((radius_mm - @radius_mm) / F64(notch_mm)).round()
  (F64(@length) + notches * F64(notch_mm)).to_int_clamped(shortest_arm, longest_arm)
}

test "a drag moves an arm by whole notches, as far as its stops" {
  grip = Grip { planet: :moss, pointer: 1, length: 145, radius_mm: 160.0 }
  expect [161.0, 178.0, 0.0, 900.0].map(radius => grip.length_at(radius)) == [145, 165, 60, 250]
}

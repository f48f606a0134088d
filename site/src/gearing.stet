// The shapes of the wheels, and how a train of them lies and turns.
import ./drafting { all_round, polar }
import ./machine { Gear }

// Wheels can only mesh if their teeth are the same size.
const mm_of_radius_per_tooth = 2.1

// Each arm is fixed to a wheel on the axle, which its change gear drives through two idlers.
const fixed_teeth: List<Int> = [16, 12, 28]

pub fn teeth_of(gear: Gear) -> Int { 4 * gear }

pub fn pitch_radius(teeth: Int) -> F64 { F64(teeth) * mm_of_radius_per_tooth }

// `offset` is from the axle to the wheel's center. At 0 degrees, a tooth points away from the axle.
pub data Wheel { teeth: Int, offset: F64, degrees: F64 }

// An arm's wheels, in a straight line outward from the axle.
pub fn train(gear: Gear, arm_degrees: F64) -> List<Wheel> {
  var wheels: List<Wheel> = [Wheel { teeth: fixed_teeth[0], offset: 0.0, degrees: arm_degrees }]
  for teeth in fixed_teeth[1..] + [teeth_of(gear)] {
    wheels.push(wheels[wheels.size - 1].meshed_with(teeth))
  }

  wheels
}

// The next wheel out turns the other way, and meets each tooth with a gap.
fn Wheel.meshed_with(self, teeth: Int) -> Wheel {
  Wheel {
    teeth,
    offset: @offset + pitch_radius(@teeth) + pitch_radius(teeth),
    degrees: 180.0 + (180.0 - @degrees * F64(@teeth)) / F64(teeth),
  }
}

pub fn outline(teeth: Int) -> Text {
  radius = pitch_radius(teeth)
  (root, crest, pitch) = (radius - 4.5, radius + 3.5, 360.0 / F64(teeth))
  rim = all_round(teeth, angle => {
    corners = [(root, -0.3), (crest, -0.13), (crest, 0.13), (root, 0.3)]
    corners.map(((height, shift)) => polar(height, angle + shift * pitch)).join(" ")
  })

  "M{rim} Z {if teeth >= 16 { windows(radius) } else { "" }}"
}

// The openings between a large wheel's five spokes.
fn windows(radius: F64) -> Text {
  (inner, outer) = (radius * 0.28, radius * 0.9 - 8.0)
  all_round(
    5,
    angle => "M{polar(inner, angle + 16.0)} L{polar(outer, angle + 5.0)} A{outer} {outer} 0 0 1 {polar(outer, angle + 67.0)}"
      + " L{polar(inner, angle + 56.0)} A{inner} {inner} 0 0 0 {polar(inner, angle + 16.0)} Z",
  )
}

test "every change gear turns at one speed, so it's the teeth that set an arm's pace" (gear: Gear) {
  (at_rest, a_cycle_later) = (train(gear, 0.0)[3], train(gear, 360.0 * F64(gear))[3])
  expect (at_rest.degrees - a_cycle_later.degrees).is_near(4.0 * 360.0, 0.001)
}

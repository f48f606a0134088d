// The clockwork: six arms that turn about one axle. It knows nothing of votes or of who rules.
import ./geometry { Point, hairs_per_mm }
import ./planets { Planet, planet_count }

// Every gear turns its arm a whole number of times in one cycle, so a flower that's left alone
// closes on itself.
pub const cycle_ms = 37_000

// An arm slides to a new length at this speed, so that tinkering can't make a planet jump.
pub const slide_hairs_per_ms = 8

// Angles are counted clockwise in ticks, which are fine enough that both a nudge and a gear's turn
// in a millisecond are whole numbers of them.
const nudges_per_turn = 12
pub const ticks_per_turn = nudges_per_turn * cycle_ms
const ticks_per_nudge = ticks_per_turn / nudges_per_turn
const half_turn = ticks_per_turn / 2

// A nudge can't make a planet jump either. It swings the arm round in a quarter of a second.
const swing_ticks_per_ms = ticks_per_nudge / 250

pub const shortest_arm = 60
pub const longest_arm = 250

// The controls set an arm's length in steps of this size.
pub const notch_mm = 5

// An arm's length, in millimeters.
pub type Length = Int where shortest_arm <= it <= longest_arm

// A gear is known by how many turns it gives its arm in a cycle.
pub type Gear = Int where 2 <= it <= 12

pub const gears: List<Gear> = [2, 3, 4, 5, 7, 8, 10, 12]

// All that a tinkerer may choose about one arm. An arm that isn't reversed turns clockwise.
pub data Setting { gear: Gear, length: Length, is_reversed: Bool = false }

// In ticks a millisecond.
pub fn Setting.speed(self) -> Int {
  (if @is_reversed { -@gear } else { @gear }) * (ticks_per_turn / cycle_ms)
}

pub type Nudge = counterclockwise | clockwise

pub fn Nudge.ticks(self) -> Int {
  claim result * 360 == (if self == :clockwise { 30 } else { -30 }) * ticks_per_turn

  if self == :clockwise { ticks_per_nudge } else { -ticks_per_nudge }
}

// `travel` is how far the arm has turned, and `owed` is how far its nudges have yet to swing it,
// both in ticks. `extent` is how long it is now, in hairs, which trails behind its setting.
pub type Arm {
  pub readonly setting: Setting,
  pub readonly travel: Int,
  pub readonly owed: Int,
  pub readonly extent: Int,
}
  claim shortest_arm * hairs_per_mm <= @extent <= longest_arm * hairs_per_mm
  claim -half_turn < @owed <= half_turn

pub fn Arm.new(setting: Setting, percent_round: Int = 0) -> Arm {
  travel = ticks_per_turn * percent_round / 100
  Arm { setting, travel, owed: 0, extent: setting.length * hairs_per_mm }
}

pub fn to_degrees(ticks: Int) -> F64 { F64(ticks) * 360.0 / F64(ticks_per_turn) }

pub fn Arm.degrees(self) -> F64 { to_degrees(@travel) }

// Whole turns are dropped before anything is rounded, so an arm comes back to the very same place.
pub fn Arm.tip(self) -> Point { tip_at(@extent, @travel.floor_mod(ticks_per_turn)) }

fn tip_at(extent: Int, travel: Int) -> Point { Point.polar(extent, to_degrees(travel)) }

// How much of what it's owed the arm swings through in this long.
spec fn Arm.swing_in(self, ms: Int) -> Int {
  max(-swing_ticks_per_ms * ms, min(@owed, swing_ticks_per_ms * ms))
}

// Where the tip will be after this long, if nobody touches the arm.
pub spec fn Arm.tip_in(self, ms: Int) -> Point {
  opaque

  require ms >= 0

  (goal, slide) = (@setting.length * hairs_per_mm, slide_hairs_per_ms * ms)
  tip_at(
    max(@extent - slide, min(goal, @extent + slide)),
    (@travel + @setting.speed() * ms + @swing_in(ms)).floor_mod(ticks_per_turn),
  )
}

pub proof fn stays_on_course(from: Arm, to: Arm, ms: Int, further: Int) {
  require ms >= 0 and further >= 0 and to.has_run(from, ms)
  claim to.tip() == from.tip_in(ms)
  claim to.tip_in(further) == from.tip_in(ms + further)
}

// This is why a flower closes, so long as no arm is still sliding or swinging when the pens come
// down.
pub proof fn comes_round_in_a_cycle(arm: Arm) {
  require arm.extent == arm.setting.length * hairs_per_mm and arm.owed == 0
  claim arm.tip_in(cycle_ms) == arm.tip()
}

// The arm has turned at its gear's speed for this long, swung through what it could of its nudges,
// and slid toward the length that it's set to.
pub spec fn Arm.has_run(self, from: Arm, ms: Int) -> Bool {
  geared = @travel - from.travel - from.swing_in(ms)
  turn = if from.setting.is_reversed { -geared } else { geared }
  (goal, slide) = (from.setting.length * hairs_per_mm, slide_hairs_per_ms * ms)
  @setting == from.setting
    and turn == from.setting.gear * ms * (ticks_per_turn / cycle_ms)
    and @owed == from.owed - from.swing_in(ms)
    and @extent == max(from.extent - slide, min(goal, from.extent + slide))
}

pub fn Arm.after(self, ms: Int) -> Arm {
  require ms >= 0
  claim result.has_run(self, ms)

  // No nudge is lost on the way. Where the arm is bound moves on by just its gear's turn.
  claim result.travel + result.owed == @travel + @owed + @setting.speed() * ms

  // No planet jumps, in words that a slip in `has_run` can't change. The arm slides at a limited
  // speed, a gear gives at most 12 turns in a cycle, and nudges add at most 30° in 250 ms.
  claim (result.extent - @extent).abs() <= slide_hairs_per_ms * ms
  claim (result.travel + result.owed - @travel - @owed).abs() * cycle_ms <= 12 * ticks_per_turn * ms
  claim (result.owed - @owed).abs() * 360 * 250 <= 30 * ticks_per_turn * ms

  most = slide_hairs_per_ms * ms
  slide = (@setting.length * hairs_per_mm - @extent).clamp(-most, most)
  swing = @owed.clamp(-swing_ticks_per_ms * ms, swing_ticks_per_ms * ms)
  Arm {
    setting: @setting,
    travel: @travel + @setting.speed() * ms + swing,
    owed: @owed - swing,
    extent: @extent + slide,
  }
}

// What's owed is made up by the shorter way round, so no pile of nudges takes long to arrive.
pub fn Arm.nudged(self, nudge: Nudge) -> Arm {
  claim result.setting == @setting and result.travel == @travel and result.extent == @extent
  claim (result.owed - @owed - nudge.ticks()) % ticks_per_turn == 0

  Arm { ..self, owed: half_turn - (half_turn - @owed - nudge.ticks()).floor_mod(ticks_per_turn) }
}

// Whatever the arm was already owed, a second and a half is enough to put it just 30° further round
// than it would otherwise have been, and a quarter of a second if it was owed nothing.
pub proof fn a_nudge_arrives(arm: Arm, nudge: Nudge, plain: Arm, nudged: Arm, ms: Int) {
  require ms >= if arm.owed == 0 { 250 } else { 1500 }
  require plain.has_run(arm, ms) and nudged.has_run(arm.nudged(nudge), ms)
  claim (nudged.travel - plain.travel - nudge.ticks()) % ticks_per_turn == 0
  claim nudged.owed == 0 and nudged.extent == plain.extent and nudged.setting == plain.setting
}

// Opposite nudges at one moment leave no trace. With time between them, the arm is back on its old
// course a second and a half after the last.
pub proof fn opposite_nudges_cancel(arm: Arm, there: Nudge, back: Nudge, between: Int, ms: Int) {
  require there != back and between >= 0 and ms >= 1500
  claim arm.nudged(there).nudged(back) == arm
  claim arm.nudged(there).after(between).nudged(back).after(ms).tip() == arm.tip_in(between + ms)
}

pub data Machine { arms: [Arm; planet_count] }

// The speeds differ by multiples of five, which gives the first flowers five-fold symmetry.
pub fn Machine.new() -> Machine {
  Machine {
    arms: [
      Arm(Setting { gear: 8, length: 75, is_reversed: true }, percent_round: 25),
      Arm(Setting { gear: 12, length: 110 }, percent_round: 0),
      Arm(Setting { gear: 7, length: 145 }, percent_round: 5),
      Arm(Setting { gear: 2, length: 180 }, percent_round: 30),
      Arm(Setting { gear: 8, length: 215, is_reversed: true }, percent_round: 40),
      Arm(Setting { gear: 3, length: 250, is_reversed: true }, percent_round: 90),
    ],
  }
}

pub fn Machine.arm(self, planet: Planet) -> Arm { @arms[Int(planet)] }

pub fn Machine.setting(self, planet: Planet) -> Setting { @arm(planet).setting }

// Where a planet is, measured from the axle.
pub fn Machine.place(self, planet: Planet) -> Point { @arm(planet).tip() }

pub spec fn Machine.has_run(self, from: Machine, ms: Int) -> Bool {
  opaque

  every planet: Planet { @arm(planet).has_run(from.arm(planet), ms) }
}

// It makes no difference to the arms how the time is cut into frames.
pub proof fn frames_add_up(start: Machine, middle: Machine, end: Machine, first: Int, second: Int) {
  require first >= 0 and middle.has_run(start, first)
  require second >= 0 and end.has_run(middle, second)
  claim end.has_run(start, first + second)
}

pub fn Machine.run(edit self, ms: Int) {
  require ms >= 0
  claim @has_run(old self, ms)
  claim every i, arm in @arms { arm == (old @arms)[i].after(ms) }

  for edit arm in @arms { arm = arm.after(ms) }
}

pub fn Machine.adjust(edit self, planet: Planet, setting: Setting) {
  claim @setting(planet) == setting
  claim every other: Planet { other == planet or @arm(other) == old @arm(other) }

  // Tinkering changes where the planets are going, and never where they are.
  claim every other: Planet { @place(other) == old @place(other) }

  @arms[Int(planet)].setting = setting
}

pub fn Machine.nudge(edit self, planet: Planet, nudge: Nudge) {
  claim @arm(planet) == (old @arm(planet)).nudged(nudge)
  claim every other: Planet { other == planet or @arm(other) == old @arm(other) }
  claim every other: Planet { @place(other) == old @place(other) }

  @arms[Int(planet)] = @arm(planet).nudged(nudge)
}

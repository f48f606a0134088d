// The machine as it lies on the sheet. Taking office changes this point of view, and nothing else.
import ./election { Poll }
import ./geometry { Point }
import ./machine { Machine, Nudge, Setting, cycle_ms }
import ./planets { Planet }
import ./race { Race, arms_reach_the_bell, term_ms }

// A winner takes this long to be carried to the middle, which leaves one cycle for its flower.
pub const procession_ms = term_ms - cycle_ms

// A ruler or a predecessor of none is the old Sun, which sits on the axle.
pub type Orrery { pub readonly race: Race, pub readonly ruler: Planet?, predecessor: Planet? }

pub fn Orrery.new(machine: Machine) -> Orrery {
  Orrery { race: Race(machine), ruler: none, predecessor: none }
}

pub fn Orrery.is_in_procession(self) -> Bool {
  @ruler != @predecessor and @race.elapsed_ms < procession_ms
}

fn Orrery.seat_of(self, holder: Planet?) -> Point {
  if holder is some(planet) { @race.machine.place(planet) } else { Point {} }
}

// The point of the machine that's in the middle of the sheet.
fn Orrery.center(self) -> Point {
  to = @seat_of(@ruler)
  if not @is_in_procession() { return to }
  from = @seat_of(@predecessor)
  Point { x: eased(from.x, to.x, @race.elapsed_ms), y: eased(from.y, to.y, @race.elapsed_ms) }
}

// A procession starts and stops gently, along the curve 3t² − 2t³.
fn eased(from: Int, to: Int, ms: Int) -> Int {
  whole = procession_ms * procession_ms * procession_ms
  from + (to - from) * (ms * ms * (3 * procession_ms - 2 * ms)) / whole
}

// Where a planet is on the sheet, measured from the middle.
pub fn Orrery.place(self, planet: Planet) -> Point {
  // Once it has been carried there, the ruler is pinned to the very middle.
  claim if @ruler == some(planet) and @race.elapsed_ms >= 3000 { result == Point { x: 0, y: 0 } }

  @race.machine.place(planet).seen_from(@center())
}

// These are in the order of the ballot.
pub fn Orrery.places(self) -> List<Point> {
  claim every planet: Planet { result.get(Int(planet)) == @place(planet) }

  Planet.all.map(planet => @place(planet))
}

pub fn Orrery.axle(self) -> Point {
  // The axle swings with the planets, so none of them ever comes off its arm.
  claim every planet: Planet {
    tip = @race.machine.place(planet)
    @place(planet).x == result.x + tip.x and @place(planet).y == result.y + tip.y
  }

  Point {}.seen_from(@center())
}

// Whoever rules, and all through a procession, any two planets lie just as far apart on the sheet
// as they do in the machine, and in the same direction.
pub proof fn office_keeps_distances(orrery: Orrery, a: Planet, b: Planet) {
  claim orrery.place(a).x - orrery.place(b).x
    == orrery.race.machine.place(a).x - orrery.race.machine.place(b).x
  claim orrery.place(a).y - orrery.place(b).y
    == orrery.race.machine.place(a).y - orrery.race.machine.place(b).y
}

// This is what `start` becomes later in the same term, if nobody touches the machine.
pub spec fn Orrery.follows_from(self, start: Orrery) -> Bool {
  @race.follows_from(start.race) and @ruler == start.ruler and @predecessor == start.predecessor
}

// If nobody touches the machine, the planet is at this place when the bell strikes, as seen from
// the present ruler.
pub spec fn Orrery.strikes_with(self, planet: Planet, place: Point) -> Bool {
  opaque

  ms = @race.ms_to_bell()
  tip = @race.machine.arm(planet).tip_in(ms)
  center = if @ruler is some(ruler) { @race.machine.arm(ruler).tip_in(ms) } else { Point {} }
  place.x == tip.x - center.x and place.y == tip.y - center.y
}

proof fn strikes_on_course(start: Orrery, from: Orrery, to: Orrery) {
  require from.follows_from(start) and to.center() == to.seat_of(from.ruler)
  require to.race.machine.has_run(from.race.machine, from.race.ms_to_bell())
  claim every planet: Planet { start.strikes_with(planet, to.place(planet)) }

  arms_reach_the_bell(start.race, from.race, to.race.machine)
}

// Runs no further than the next beat, and returns the final poll if the bell strikes.
pub fn Orrery.run(edit self, ms: Int) -> Poll? {
  require 0 < ms <= @race.ms_to_beat()
  claim (result is not none) == (ms == old @race.ms_to_bell())
  claim if result is some(poll) {
    poll == (old @race).gauges.poll() and @ruler == some(poll.winner())
  } else {
    @ruler == old @ruler
  }

  // Holding office gives no edge. The race goes just as `Race.run` says, so the arms move on as
  // they were set, and a bell empties the gauges.
  claim @race == (old @race).after(ms)

  claim every poll: Poll {
    if (old @race).is_heading_for(poll) {
      if result is none { @race.is_heading_for(poll) } else { result == some(poll) }
    }
  }

  claim every start: Orrery {
    if (old self).follows_from(start) and result is none { @follows_from(start) }
  }

  // At the stroke itself the old ruler is still in the middle, so the picture doesn't jump either.
  claim if result is not none { @center() == @seat_of(old @ruler) }

  claim every start: Orrery {
    if (old self).follows_from(start) and result is not none {
      every planet: Planet { start.strikes_with(planet, @place(planet)) }
    }
  }

  poll = try @race.run(ms)
  @predecessor = @ruler
  @ruler = poll.winner()
  prove every start: Orrery {
    if (old self).follows_from(start) {
      every planet: Planet { start.strikes_with(planet, @place(planet)) }
    }
  } by {
    if (old self).follows_from(start) { strikes_on_course(start, old self, self) }
  }

  poll
}

// A new setting moves no arm, gives or takes back no nudge, buys no goodwill and no time, and
// unseats nobody.
pub spec fn Orrery.differs_only_in_settings(self, from: Orrery) -> Bool {
  @race.differs_only_in_settings(from.race)
    and @ruler == from.ruler
    and @predecessor == from.predecessor
}

pub fn Orrery.adjust(edit self, planet: Planet, setting: Setting) {
  claim @race.machine.setting(planet) == setting
  claim every other: Planet { @place(other) == old @place(other) }
  claim every other: Planet {
    other == planet or @race.machine.arm(other) == old @race.machine.arm(other)
  }

  claim @differs_only_in_settings(old self)

  @race.adjust(planet, setting)
}

pub fn Orrery.nudge(edit self, planet: Planet, nudge: Nudge) {
  claim @race.differs_only_by(old @race, planet, nudge) and @ruler == old @ruler
  claim every other: Planet { @place(other) == old @place(other) }

  @race.nudge(planet, nudge)
}

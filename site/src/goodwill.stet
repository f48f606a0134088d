// The gauges. Each planet has one for every other, which fills in its company and leaks otherwise.
import ./election { Poll, Reading }
import ./geometry { Point, hairs_per_mm, squared_distance }
import ./planets { Planet, planet_count }

// Two planets keep each other company while they're less than this far apart.
pub const reach_mm = 100

const squared_reach = reach_mm * hairs_per_mm * reach_mm * hairs_per_mm

// A gauge moves by far less than one point at a time, so its level is kept in drops.
pub const drops_per_point = 10_000
const full = 100 * drops_per_point

// A beat of the closest company fills a twentieth of the room that's left in a gauge. The leak
// halves a gauge in about four seconds, so it pays to call on the voters just before the bell.
const beats_to_fill = 20
const beats_to_leak = 128

pub type Level = Int where 0 <= it <= full

// This is 0 for planets that are out of reach, and 100 for two in the same place.
pub type Closeness = Int where 0 <= it <= 100

// Company falls off with the square of the distance.
pub spec fn exact_closeness(a: Point, b: Point) -> Closeness {
  opaque

  claim (result > 0) == ((a.x - b.x) * (a.x - b.x) + (a.y - b.y) * (a.y - b.y) < squared_reach)

  squared = (a.x - b.x) * (a.x - b.x) + (a.y - b.y) * (a.y - b.y)
  (100 - squared * 100 / squared_reach).clamp(0, 100)
}

pub fn closeness(a: Point, b: Point) -> Closeness {
  claim result == exact_closeness(a, b)
  claim (result > 0) == (squared_distance(a, b) < 100 * hairs_per_mm * 100 * hairs_per_mm)

  squared = squared_distance(a, b)
  if squared < squared_reach { 100 - squared * 100 / squared_reach } else { 0 }
}

pub fn next_level(level: Level, company: Closeness) -> Level {
  claim if company > 0 { result > level or result == full } else { result < level or result == 0 }

  if company > 0 {
    level + ((full - level) * company).ceil_div(100 * beats_to_fill)
  } else {
    level - level.ceil_div(beats_to_leak)
  }
}

// It never hurts a planet to pass closer to a voter.
pub proof fn closer_earns_no_less(level: Level, voter: Point, near: Point, far: Point) {
  require squared_distance(voter, near) <= squared_distance(voter, far)
  claim next_level(level, closeness(voter, near)) >= next_level(level, closeness(voter, far))
}

pub type Gauges { levels: [[Level; planet_count]; planet_count] }
  // Nobody has any goodwill toward itself.
  claim every i in 0..planet_count { @levels[i][i] == 0 }

pub fn Gauges.new() -> Gauges { Gauges { levels: [[0; planet_count]; planet_count] } }

pub spec fn Gauges.level(self, voter: Planet, other: Planet) -> Level {
  @levels[Int(voter)][Int(other)]
}

pub fn Gauges.is_empty(self) -> Bool {
  // Even a drop that's too small to show could decide the next election.
  claim result == every voter in 0..planet_count {
    every other in 0..planet_count { @levels[voter][other] == 0 }
  }

  claim if result {
    every voter: Planet {
      every other: Planet { @poll().reading(voter, other) == 0 }
    }
  }

  @levels.all(row => row.all(level => level == 0))
}

// Moves every gauge on by one beat, given where the planets are.
pub fn Gauges.canvass(edit self, places: [Point]) {
  require places.size == planet_count
  claim every voter in 0..planet_count {
    every other in 0..planet_count {
      other == voter
        or @levels[voter][other]
          == next_level((old @levels)[voter][other], exact_closeness(places[voter], places[other]))
    }
  }

  for voter in 0..planet_count {
    for other in 0..planet_count {
      if other == voter { continue }
      company = closeness(places[voter], places[other])
      @levels[voter][other] = next_level(@levels[voter][other], company)
    }
  }
}

pub fn Gauges.poll(self) -> Poll {
  claim every voter, row in @levels {
    every other, level in row { result.readings[voter][other] == level * 100 / full }
  }

  // The board leaves out a planet's gauge for itself, so that must add nothing to a tie-break.
  claim every planet: Planet { result.reading(planet, planet) == 0 }

  var readings: [[Reading; planet_count]; planet_count] = [[0; planet_count]; planet_count]
  for voter, row in @levels {
    for other, level in row { readings[voter][other] = level / drops_per_point }
  }

  Poll { readings }
}

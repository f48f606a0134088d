// One campaign after another. A race doesn't know who rules, so holding office can't affect it.
import ./election { Poll }
import ./goodwill { Gauges, Level, drops_per_point, exact_closeness, next_level }
import ./machine { Machine, Nudge, Setting, stays_on_course }
import ./planets { Planet, planet_count }

part race_lemmas

// The time from one bell to the next.
pub const term_ms = 40_000

// The gauges move once a beat, whatever the frame rate, so every screen sees the same election.
pub const beat_ms = 50

const last_beat = term_ms / beat_ms - 1

pub type Race {
  pub readonly machine: Machine,
  pub readonly gauges: Gauges,
  pub readonly elapsed_ms: Int,
}
  claim 0 <= @elapsed_ms < term_ms
  // Every term begins with empty gauges.
  claim @elapsed_ms > 0 or @gauges.is_empty()

pub fn Race.new(machine: Machine) -> Race { Race { machine, gauges: Gauges(), elapsed_ms: 0 } }

pub fn Race.ms_to_beat(self) -> Int { beat_ms - @elapsed_ms % beat_ms }

pub fn Race.ms_to_bell(self) -> Int { term_ms - @elapsed_ms }

// The longest that a frame may be. One frame has to show the readings that decide the election, and
// another the emptied gauges, however slow the screen or hurried the machine.
pub fn Race.ms_to_next_showing(self) -> Int {
  claim 0 < result <= @ms_to_bell()
  claim (result == @ms_to_bell()) == (@ms_to_beat() == @ms_to_bell())

  if @ms_to_bell() > beat_ms { @ms_to_bell() - beat_ms } else { @ms_to_bell() }
}

// What a gauge will hold at a later beat of this term, if nobody touches the machine.
spec fn Race.level_at(self, voter: Planet, other: Planet, beat: Int) -> Level {
  decreases beat

  ms = beat * beat_ms - @elapsed_ms
  if ms <= 0 or voter == other { return @gauges.level(voter, other) }
  company = exact_closeness(@machine.arm(voter).tip_in(ms), @machine.arm(other).tip_in(ms))
  next_level(@level_at(voter, other, beat - 1), company)
}

// The gauges will show these readings at the last beat before the bell.
pub spec fn Race.is_heading_for(self, poll: Poll) -> Bool {
  opaque

  every voter: Planet {
    every other: Planet {
      poll.reading(voter, other) == @level_at(voter, other, last_beat) / drops_per_point
    }
  }
}

// This is what `start` becomes later in the same term, if nobody touches the machine.
pub spec fn Race.follows_from(self, start: Race) -> Bool {
  opaque

  ms = @elapsed_ms - start.elapsed_ms
  ms >= 0 and @machine.has_run(start.machine, ms) and every voter: Planet {
    every other: Planet {
      @gauges.level(voter, other) == start.level_at(voter, other, @elapsed_ms / beat_ms)
    }
  }
}

// Runs no further than the next beat. If the bell strikes, this returns what the gauges read just
// before they were emptied.
pub fn Race.run(edit self, ms: Int) -> Poll? {
  require 0 < ms <= @ms_to_beat()
  claim (result is not none) == (ms == old @ms_to_bell())
  claim (result is not none) == (@elapsed_ms == 0)
  claim if result is some(poll) { poll == (old @gauges).poll() }
  claim @elapsed_ms == (old @elapsed_ms + ms) % term_ms

  // Between beats the gauges stand still. On a beat, each takes one step, by how close its two
  // planets are now.
  claim if @elapsed_ms % beat_ms != 0 { @gauges == old @gauges }
  claim if @elapsed_ms % beat_ms == 0 and result is none {
    every voter: Planet {
      every other: Planet {
        company = exact_closeness(@machine.place(voter), @machine.place(other))
        other == voter
          or @gauges.level(voter, other) == next_level((old @gauges).level(voter, other), company)
      }
    }
  }

  // The arms move in just the same way whether or not there's an election.
  claim every planet: Planet { @machine.arm(planet) == (old @machine).arm(planet).after(ms) }

  // However the time is cut into frames, the race ends as it was going to.
  claim every poll: Poll {
    (old self).is_heading_for(poll)
      == if result is none { @is_heading_for(poll) } else { result == some(poll) }
  }

  claim every start: Race {
    if (old self).follows_from(start) and result is none { @follows_from(start) }
  }

  @machine.run(ms)
  @elapsed_ms += ms
  if @elapsed_ms == term_ms {
    proof last_beat_decides(old self)
    @elapsed_ms = 0
    return replace(edit @gauges, Gauges()).poll()
  }

  if @elapsed_ms % beat_ms == 0 { @gauges.canvass(@machine.arms.map(arm => arm.tip())) }
  proof race_stays_on_course(old self, self)
  prove every start: Race {
    if (old self).follows_from(start) { @follows_from(start) }
  } by {
    if (old self).follows_from(start) { still_follows(start, old self, self) }
  }

  none
}

// This is `run` in a form that a claim can call.
pub fn Race.after(self, ms: Int) -> Race {
  require 0 < ms <= @ms_to_beat()

  var later = copy self
  _ = later.run(ms)
  later
}

pub spec fn Race.differs_only_in_settings(self, from: Race) -> Bool {
  @gauges == from.gauges and @elapsed_ms == from.elapsed_ms and every i, arm in @machine.arms {
    was = from.machine.arms[i]
    arm.travel == was.travel and arm.owed == was.owed and arm.extent == was.extent
  }
}

pub fn Race.adjust(edit self, planet: Planet, setting: Setting) {
  claim @differs_only_in_settings(old self)
  claim @machine.setting(planet) == setting

  @machine.adjust(planet, setting)
}

// One arm has been given this nudge, and nothing else has changed.
pub spec fn Race.differs_only_by(self, from: Race, planet: Planet, nudge: Nudge) -> Bool {
  @gauges == from.gauges and @elapsed_ms == from.elapsed_ms and every other: Planet {
    was = from.machine.arm(other)
    @machine.arm(other) == if other == planet { was.nudged(nudge) } else { was }
  }
}

pub fn Race.nudge(edit self, planet: Planet, nudge: Nudge) {
  claim @differs_only_by(old self, planet, nudge)

  @machine.nudge(planet, nudge)
}

// What the gauges will read at the bell, if nobody touches the machine before then.
pub fn Race.forecast(self) -> Poll {
  claim @is_heading_for(result)

  var later = copy self
  loop {
    invariant every poll: Poll { later.is_heading_for(poll) == @is_heading_for(poll) }

    if later.run(later.ms_to_beat()) is some(poll) { return poll }
  }
}

// The steps by which a forecast and a rehearsal are proved to come true.
part of race

// What `Race.run` does when the bell doesn't strike.
spec fn Race.has_campaigned(self, from: Race) -> Bool {
  ms = @elapsed_ms - from.elapsed_ms
  0 < ms <= from.ms_to_beat() and @machine.has_run(from.machine, ms) and every voter: Planet {
    every other: Planet {
      was = from.gauges.level(voter, other)
      company = exact_closeness(@machine.place(voter), @machine.place(other))
      does_move = ms == from.ms_to_beat() and other != voter
      @gauges.level(voter, other) == if does_move { next_level(was, company) } else { was }
    }
  }
}

proof fn gauge_stays_on_course(from: Race, to: Race, voter: Planet, other: Planet, beat: Int) {
  require to.has_campaigned(from) and beat * beat_ms > to.elapsed_ms - beat_ms
  decreases beat
  claim to.level_at(voter, other, beat) == from.level_at(voter, other, beat)

  (ms, further) = (to.elapsed_ms - from.elapsed_ms, max(beat * beat_ms - to.elapsed_ms, 0))
  stays_on_course(from.machine.arm(voter), to.machine.arm(voter), ms, further)
  stays_on_course(from.machine.arm(other), to.machine.arm(other), ms, further)
  if further > 0 { gauge_stays_on_course(from, to, voter, other, beat - 1) }
}

proof fn race_stays_on_course(from: Race, to: Race) {
  require to.has_campaigned(from)
  claim every poll: Poll { to.is_heading_for(poll) == from.is_heading_for(poll) }

  prove every voter: Planet {
    every other: Planet {
      to.level_at(voter, other, last_beat) == from.level_at(voter, other, last_beat)
    }
  } by {
    gauge_stays_on_course(from, to, voter, other, last_beat)
  }
}

pub proof fn has_one_outcome(race: Race, first: Poll, second: Poll) {
  require race.is_heading_for(first) and race.is_heading_for(second)
  claim first == second
}

proof fn last_beat_decides(race: Race) {
  require race.ms_to_bell() <= beat_ms
  claim every poll: Poll { race.is_heading_for(poll) == (poll == race.gauges.poll()) }

  prove race.is_heading_for(race.gauges.poll())
}

pub proof fn follows_from_itself(race: Race) { claim race.follows_from(race) }

proof fn still_follows(start: Race, from: Race, to: Race) {
  require from.follows_from(start) and to.has_campaigned(from)
  claim to.follows_from(start)

  ms = to.elapsed_ms - start.elapsed_ms
  prove to.machine.has_run(start.machine, ms)
  prove every planet: Planet {
    to.machine.place(planet) == start.machine.arm(planet).tip_in(ms)
  }
}

// However the time was cut into frames, a race that's left alone is the same at the same moment.
pub proof fn has_one_future(start: Race, first: Race, second: Race) {
  require first.follows_from(start) and second.follows_from(start)
  require first.elapsed_ms == second.elapsed_ms
  claim first == second
}

pub proof fn arms_reach_the_bell(start: Race, from: Race, at_bell: Machine) {
  require from.follows_from(start) and at_bell.has_run(from.machine, from.ms_to_bell())
  claim every planet: Planet {
    at_bell.place(planet) == start.machine.arm(planet).tip_in(start.ms_to_bell())
  }

  prove every planet: Planet {
    at_bell.place(planet) == start.machine.arm(planet).tip_in(start.ms_to_bell())
  } by {
    stays_on_course(start.machine.arm(planet), at_bell.arm(planet), start.ms_to_bell(), 0)
  }
}

// All that the page knows of the world. It's one value, so that no handler can put its parts out of
// step with one another.
import ./chronicle { Chronicle }
import ./election { Poll }
import ./fixer { Search, Tweak, tells_all }
import ./machine { Machine, Nudge, Setting }
import ./orrery { Orrery }
import ./planets { Planet }
import ./race { has_one_outcome, term_ms }

// A forecast plays out the rest of the term, so it's only made again after a change or a bell.
pub type Realm {
  pub readonly orrery: Orrery,
  pub readonly chronicle: Chronicle,
  pub readonly forecast: Poll,
}
  // The ruler in the caption is the one that's pinned.
  claim @chronicle.current.ruler == @orrery.ruler
  // The forecast is never out of date.
  claim @orrery.race.is_heading_for(@forecast)
  // Nothing loses or alters a reign that's over.
  claim every method {
    every i, reign in old @chronicle.past {
      i < @chronicle.past.size and identical(@chronicle.past[i], reign)
    }
  }

pub fn Realm.new(machine: Machine) -> Realm {
  orrery = Orrery(machine)
  Realm { forecast: orrery.race.forecast(), orrery, chronicle: Chronicle() }
}

pub fn Realm.advance(edit self, ms: Int) {
  spec ms_since_bell = old @orrery.race.elapsed_ms + max(ms, 0)
  spec reign = old @chronicle.past.size
  claim @orrery.race.elapsed_ms == ms_since_bell % term_ms
  claim @chronicle.past.size == reign + ms_since_bell / term_ms
  claim @orrery.race.machine.has_run(old @orrery.race.machine, max(ms, 0))

  // The forecast stands until the bell, and then comes true.
  claim if ms_since_bell < term_ms {
    @forecast == old @forecast
  } else {
    @chronicle.caption(reign + 1).0 == some((old @forecast).winner())
      and @chronicle.caption(reign + 1).3 == some(old @forecast)
  }

  // Until the bell, it keeps to the course that any earlier rehearsal has shown.
  claim every start: Orrery {
    if (old @orrery).follows_from(start) and ms_since_bell < term_ms { @orrery.follows_from(start) }
  }

  // A reign keeps its caption and its count, even as it ends.
  claim @chronicle.caption(reign) == (old @chronicle).caption(reign)

  does_bell_strike = ms >= @orrery.race.ms_to_bell()
  @chronicle.follow(edit @orrery, ms)
  if does_bell_strike { @forecast = @orrery.race.forecast() }
}

pub fn Realm.adjust(edit self, planet: Planet, to: Setting) {
  claim @orrery.differs_only_in_settings(old @orrery) and identical(@chronicle, old @chronicle)
  claim every other: Planet {
    @orrery.race.machine.setting(other)
      == if other == planet { to } else { old @orrery.race.machine.setting(other) }
  }

  if to == @orrery.race.machine.setting(planet) { return }
  @orrery.adjust(planet, to)
  @forecast = @orrery.race.forecast()
}

pub fn Realm.nudge(edit self, planet: Planet, nudge: Nudge) {
  claim @orrery.race.differs_only_by(old @orrery.race, planet, nudge)
  claim every other: Planet { @orrery.place(other) == old @orrery.place(other) }
  claim @orrery.ruler == old @orrery.ruler and identical(@chronicle, old @chronicle)

  @orrery.nudge(planet, nudge)
  @forecast = @orrery.race.forecast()
}

// Makes the changes that the fixer has found, and returns them for its report.
pub fn Realm.carry_out(edit self, search: Search) -> List<Tweak> {
  // A plan only suits the moment that it was made for.
  require search.untouched == @orrery.race
  claim if search.has_found() { @forecast.winner() == search.favorite }
  claim tells_all(result, old @orrery.race.machine, @orrery.race.machine)
  claim @orrery.differs_only_in_settings(old @orrery) and identical(@chronicle, old @chronicle)

  plan = search.plan()
  for done, tweak in plan {
    invariant every planet: Planet {
      @orrery.race.machine.setting(planet) == search.best.machine.setting(planet)
        or any later in done..plan.size { plan[later].planet == planet }
    }

    @adjust(tweak.planet, tweak.to)
  }

  // The real race is now the very one that the fixer tried, so it ends in the same way.
  proof {
    prove every i, arm in @orrery.race.machine.arms { arm == search.best.machine.arms[i] } by {
      prove @orrery.race.machine.setting(Planet.all[i])
        == search.best.machine.setting(Planet.all[i])
    }

    prove @orrery.race == search.best
  }

  proof has_one_outcome(search.best, @forecast, search.best_poll)
  plan
}

// All that the page knows of the world. It's one value, so that no handler can put its parts out of
// step with one another.
import ./chronicle { Chronicle }
import ./election { Poll }
import ./machine { Machine, Setting }
import ./orrery { Orrery }
import ./planets { Planet }
import ./race { term_ms }

// A forecast rehearses the rest of the term, so it's only made again after a change or a bell.
pub type Realm {
  pub readonly orrery: Orrery,
  pub readonly chronicle: Chronicle,
  pub readonly forecast: Poll,
}
  // The ruler in the caption is the one that's pinned.
  claim @chronicle.current.ruler == @orrery.ruler
  // The forecast is never out of date.
  claim @orrery.race.is_heading_for(@forecast)

pub fn Realm.new(machine: Machine) -> Realm {
  orrery = Orrery(machine)
  Realm { forecast: orrery.race.forecast(), orrery, chronicle: Chronicle() }
}

pub fn Realm.advance(edit self, ms: Int) {
  spec ms_since_bell = old @orrery.race.elapsed_ms + max(ms, 0)
  spec reign = old @chronicle.past.size
  claim @orrery.race.elapsed_ms == ms_since_bell % term_ms
  claim @chronicle.past.size == reign + ms_since_bell / term_ms

  // The forecast stands until the bell, and then comes true.
  claim if ms_since_bell < term_ms {
    @forecast == old @forecast
  } else {
    @chronicle.caption(reign + 1).0 == some((old @forecast).winner())
  }

  does_bell_strike = ms >= @orrery.race.ms_to_bell()
  @chronicle.follow(edit @orrery, ms)
  if does_bell_strike { @forecast = @orrery.race.forecast() }
}

pub fn Realm.adjust(edit self, planet: Planet, to: Setting) {
  claim @orrery.differs_only_in_settings(old @orrery) and identical(@chronicle, old @chronicle)
  claim every other: Planet {
    @orrery.race.machine.setting(other)
      == if other == planet { to } else { old @orrery.race.machine.setting(other) }
  }

  if to == @orrery.race.machine.setting(planet) { return }
  @orrery.adjust(planet, to)
  @forecast = @orrery.race.forecast()
}

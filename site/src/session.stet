// The page's state: the realm, the chosen planet and the rehearsal. The controls change the realm
// by way of rigging.stet, since some changes also have to end a drag or send the fixer away.
import ./fixer { Search, Tweak }
import ./machine { Length, Machine, Nudge, Setting }
import ./planets { Planet }
import ./race { beat_ms }
import ./realm { Realm }
import ./rehearsal { Scene, rehearse }

var realm = Realm(Machine())

// The planet whose arm the controls work on.
pub var chosen = Planet.rime

// Which of the rehearsal's scenes its slider is at, or none while it's closed.
pub var cue: Int? = none

pub live orrery = @realm.orrery
pub live chronicle = @realm.chronicle
pub live forecast = @realm.forecast
pub live setting = @orrery.race.machine.setting(@chosen)
pub live past = @chronicle.past
pub live poll = @orrery.race.gauges.poll()
pub live is_rehearsing = @cue is not none
pub live scenes = if @is_rehearsing { rehearse(@orrery) } else { List<Scene>() }
pub live scene = @cue.map(i => @scenes[i])

pub fn advance(ms: Int) { @realm.advance(ms) }

// A rehearsal opens at the bell. It leaves the pace alone, so that the clock goes on as before.
pub fn open_rehearsal() { @cue = @orrery.race.ms_to_bell().ceil_div(beat_ms) }

pub fn slide_to(cue: Int) { @cue = cue }

pub fn close_rehearsal() { @cue = none }

pub fn choose(planet: Planet) { @chosen = planet }

pub fn adjust(planet: Planet, to: Setting) { @realm.adjust(planet, to) }

pub fn set_length(planet: Planet, length: Length) {
  adjust(planet, Setting { ..@orrery.race.machine.setting(planet), length })
}

pub fn nudge(planet: Planet, nudge: Nudge) { @realm.nudge(planet, nudge) }

pub fn carry_out(search: Search) -> List<Tweak> {
  proved require search.has_found()

  @realm.carry_out(search)
}

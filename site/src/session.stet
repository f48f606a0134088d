// The page's state.
import widgets/toasts
import ./dragging
import ./fixer { Search }
import ./machine { Gear, Length, Machine, Nudge, Setting }
import ./planets { Planet }
import ./race { beat_ms }
import ./realm { Realm }
import ./rehearsal { Scene, rehearse }

var realm = Realm(Machine())

// The planet whose arm the controls work on.
pub var chosen = Planet.rime

// Which of the rehearsal's scenes its slider is at, or none while it's closed.
pub var cue: Int? = none

pub live orrery = @realm.orrery
pub live chronicle = @realm.chronicle
pub live forecast = @realm.forecast
pub live setting = @orrery.race.machine.setting(@chosen)
pub live past = @chronicle.past
pub live poll = @orrery.race.gauges.poll()
pub live is_rehearsing = @cue is not none
pub live scenes = if @is_rehearsing { rehearse(@orrery) } else { List<Scene>() }
pub live scene = @cue.map(i => @scenes[i])

pub fn advance(ms: Int) { @realm.advance(ms) }

// A rehearsal opens at the bell. It leaves the pace alone, so that the clock goes on as before.
pub fn open_rehearsal() { @cue = @orrery.race.ms_to_bell().ceil_div(beat_ms) }

pub fn slide_to(cue: Int) { @cue = cue }

pub fn close_rehearsal() { @cue = none }

pub fn choose(planet: Planet) { @chosen = planet }

pub fn unrig() {
  dragging.keep()
  for planet in Planet.all { @realm.adjust(planet, Machine().setting(planet)) }
}

pub fn swap_gear(gear: Gear) { @realm.adjust(@chosen, Setting { ..@setting, gear }) }

pub fn stretch_arm(length: Length) {
  dragging.keep()
  set_length(@chosen, length)
}

pub fn set_length(planet: Planet, length: Length) {
  @realm.adjust(planet, Setting { ..@orrery.race.machine.setting(planet), length })
}

pub fn reverse_wheel() {
  @realm.adjust(@chosen, Setting { ..@setting, is_reversed: not @setting.is_reversed })
}

// The fixer is sent away here, since it wouldn't notice two nudges that cancel between its looks.
pub fn nudge(nudge: Nudge) {
  call_fixer.stop()
  @realm.nudge(@chosen, nudge)
}

// A plan only suits the moment that it was made for. So the clock stops during the search, and the
// search is dropped if anyone else tinkers.
pub action call_fixer() {
  skip if running

  var search = Search(@orrery.race, @chosen)
  while @orrery.race == search.untouched {
    match search.work() {
      :searching => await sleep(1ms)
      :found => return carry_out(search)
      :gave_up =>
        return toasts.show("The fixer can't find a way in time. Ask again after the bell.")
    }
  }
}

fn carry_out(search: Search) {
  proved require search.has_found()

  dragging.keep()
  plan = @realm.carry_out(search)
  if plan.is_empty() {
    toasts.show("{search.favorite.title} is going to win already. The fixer keeps the fee.")
  } else {
    report = plan.map(tweak => tweak.sentence()).join(" ")
    toasts.show("Nobody saw a thing. {report}", duration: 8s)
  }
}

// The page's state, and the clock that drives it.
import page
import widgets/toasts
import ./dragging
import ./fixer { Search }
import ./lettering { font_size_for, font_sizes }
import ./machine { Gear, Length, Machine, Nudge, Setting }
import ./planets { Planet }
import ./race { beat_ms }
import ./realm { Realm }
import ./rehearsal { Scene, rehearse }
import ./tags { Tags }
import ./tubes

// The page opens late in the old Sun's reign, so that the first election isn't long in coming.
const opening_ms = 25_000

// A hidden tab gets no frames, so a long gap between two counts as a short one.
const longest_frame_ms = 250

const hurry_factor = 5

pub type Pace = paused | steady | hurried

pub var pace: Pace = if Window.matches_media("(prefers-reduced-motion: reduce)") {
  :paused
} else {
  :steady
}

var realm = Realm(Machine())

pub var tags = Tags(F64(font_sizes[0]), headroom: tubes.headroom)

// The planet whose arm the controls work on.
pub var chosen = Planet.rime

// Which of the rehearsal's scenes its slider is at, or none while it's closed.
pub var cue: Int? = none

pub live orrery = @realm.orrery
pub live chronicle = @realm.chronicle
pub live forecast = @realm.forecast
pub live setting = @orrery.race.machine.setting(@chosen)
pub live past = @chronicle.past
pub live poll = @orrery.race.gauges.poll()
pub live seconds_to_bell = @orrery.race.ms_to_bell().ceil_div(1000)
pub live is_rehearsing = @cue is not none
pub live scenes = if @is_rehearsing { rehearse(@orrery) } else { List<Scene>() }
pub live scene = @cue.map(i => @scenes[i])

task open_late {
  @realm.advance(opening_ms)
  letter_afresh(@tags.font_size)
}

fn letter_afresh(font_size: F64) {
  @tags = Tags(font_size, headroom: tubes.headroom)
  @tags.settle(@orrery.places(), @orrery.ruler)
}

// The whole sheet just fits its frame, which keeps its size through a zoom.
task letter_to_fit {
  await page.watch_rect(".zoomable-frame", found => {
    frame = found else return
    is_phone = Window.matches_media("(max-width: 600px), (max-height: 500px)")
    size = F64(font_size_for(min(frame.width, frame.height).floor().to_int_clamped(), is_phone))
    if size != @tags.font_size { letter_afresh(size) }
  })
}

task keep_time {
  run while @pace != :paused
    and not dragging.is_under_way
    and not call_fixer.running
    and not @is_rehearsing

  var last_frame = await next_frame_ms()
  loop {
    now = await next_frame_ms()
    ms = min(now - last_frame, longest_frame_ms)
    speed = if @pace == :hurried { hurry_factor } else { 1 }
    advance(min(ms * speed, @orrery.race.ms_to_next_showing()))
    last_frame = now
  }
}

fn next_frame_ms() -> Int { (await Window.next_frame()).round().to_int_clamped() }

fn advance(ms: Int) {
  if ms >= @orrery.race.ms_to_bell() { @pace = :steady }

  var left = ms
  while left > 0 {
    step = min(left, @orrery.race.ms_to_beat())
    @realm.advance(step)
    @tags.follow(@orrery, step)
    left -= step
  }
}

pub fn toggle_pause() {
  if @is_rehearsing { return }
  @pace = if @pace == :paused { :steady } else { :paused }
}

pub fn toggle_hurry() {
  if @is_rehearsing { return }
  @pace = if @pace == :hurried { :steady } else { :hurried }
}

// A rehearsal opens at the bell. It leaves the pace alone, so that the clock goes on as before.
pub fn open_rehearsal() { @cue = @orrery.race.ms_to_bell().ceil_div(beat_ms) }

pub fn slide_to(cue: Int) { @cue = cue }

pub fn close_rehearsal() { @cue = none }

pub fn choose(planet: Planet) { @chosen = planet }

pub fn unrig() {
  dragging.keep()
  for planet in Planet.all { @realm.adjust(planet, Machine().setting(planet)) }
}

pub fn swap_gear(gear: Gear) { @realm.adjust(@chosen, Setting { ..@setting, gear }) }

pub fn stretch_arm(length: Length) {
  dragging.keep()
  set_length(@chosen, length)
}

pub fn set_length(planet: Planet, length: Length) {
  @realm.adjust(planet, Setting { ..@orrery.race.machine.setting(planet), length })
}

pub fn reverse_wheel() {
  @realm.adjust(@chosen, Setting { ..@setting, is_reversed: not @setting.is_reversed })
}

// The fixer is sent away here, since it wouldn't notice two nudges that cancel between its looks.
pub fn nudge(nudge: Nudge) {
  call_fixer.stop()
  @realm.nudge(@chosen, nudge)
}

// A plan only suits the moment that it was made for. So the clock stops during the search, and the
// search is dropped if anyone else tinkers.
pub action call_fixer() {
  skip if running

  var search = Search(@orrery.race, @chosen)
  while @orrery.race == search.untouched {
    match search.work() {
      :searching => await sleep(1ms)
      :found => return carry_out(search)
      :gave_up =>
        return toasts.show("The fixer can't find a way in time. Ask again after the bell.")
    }
  }
}

fn carry_out(search: Search) {
  proved require search.has_found()

  dragging.keep()
  plan = @realm.carry_out(search)
  if plan.is_empty() {
    toasts.show("{search.favorite.title} is going to win already. The fixer keeps the fee.")
  } else {
    report = plan.map(tweak => tweak.sentence()).join(" ")
    toasts.show("Nobody saw a thing. {report}", duration: 8s)
  }
}

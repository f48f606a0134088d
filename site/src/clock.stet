// The clock that drives the machine, its countdown, and the buttons that set its pace.
import icons { Icon }
import ./dragging
import ./fixing
import ./prompter { RehearseButton }
import ./session
import ./tagging

// The page opens late in the old Sun's reign, so that the first election isn't long in coming.
const opening_ms = 25_000

// A hidden tab gets no frames, so a long gap between two counts as a short one.
const longest_frame_ms = 250

const hurry_factor = 5

type Pace = paused | steady | hurried

var pace: Pace = if Window.matches_media("(prefers-reduced-motion: reduce)") {
  :paused
} else {
  :steady
}

task open_late {
  session.advance(opening_ms)
  tagging.letter_afresh(tagging.tags.font_size)
}

task keep_time {
  run while @pace != :paused
    and not dragging.is_under_way
    and not fixing.call_fixer.running
    and not session.is_rehearsing

  var last_frame = await next_frame_ms()
  loop {
    now = await next_frame_ms()
    ms = min(now - last_frame, longest_frame_ms)
    speed = if @pace == :hurried { hurry_factor } else { 1 }
    advance(min(ms * speed, session.orrery.race.ms_to_next_showing()))
    last_frame = now
  }
}

fn next_frame_ms() -> Int { (await Window.next_frame()).round().to_int_clamped() }

fn advance(ms: Int) {
  if ms >= session.orrery.race.ms_to_bell() { @pace = :steady }

  var left = ms
  while left > 0 {
    step = min(left, session.orrery.race.ms_to_beat())
    session.advance(step)
    tagging.follow(step)
    left -= step
  }
}

pub fn toggle_pause() {
  if session.is_rehearsing { return }
  @pace = if @pace == :paused { :steady } else { :paused }
}

pub fn toggle_hurry() {
  if session.is_rehearsing { return }
  @pace = if @pace == :hurried { :steady } else { :hurried }
}

pub view Clock() {
  live seconds_to_bell = session.orrery.race.ms_to_bell().ceil_div(1000)

  <div class="clock">
    <p role="timer" class.imminent={@seconds_to_bell <= 5}>
      <span class="lettering">"Bell in "</span>
      "{@seconds_to_bell} s"
    </p>
    <RehearseButton class="rehearse"/>
    <button
      class.waiting={@pace == :paused}
      disabled={session.is_rehearsing}
      on.click={toggle_pause()}
    >
      if @pace == :paused {
        <Icon name={icons.play}/> "Run"
      } else {
        <Icon name={icons.pause}/> "Pause"
      }
    </button>
    <button
      aria-pressed={@pace == :hurried}
      disabled={session.is_rehearsing}
      data-tip="Run fast until the bell"
      on.click={toggle_hurry()}
    >
      <Icon name={icons.fast_forward}/> "Hurry"
    </button>
  </div>
}

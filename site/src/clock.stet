// The countdown, and the buttons that set the machine's pace.
import icons { Icon }
import ./prompter { RehearseButton }
import ./session

pub view Clock() {
  <div class="clock">
    <p role="timer" class.imminent={session.seconds_to_bell <= 5}>
      <span class="lettering">"Bell in "</span>
      "{session.seconds_to_bell} s"
    </p>
    <RehearseButton class="rehearse"/>
    <button
      class.waiting={session.pace == :paused}
      disabled={session.is_rehearsing}
      on.click={session.toggle_pause()}
    >
      if session.pace == :paused {
        <Icon name={icons.play}/> "Run"
      } else {
        <Icon name={icons.pause}/> "Pause"
      }
    </button>
    <button
      aria-pressed={session.pace == :hurried}
      disabled={session.is_rehearsing}
      data-tip="Run fast until the bell"
      on.click={session.toggle_hurry()}
    >
      <Icon name={icons.fast_forward}/> "Hurry"
    </button>
  </div>
}

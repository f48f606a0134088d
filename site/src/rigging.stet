// What each of the controls that rig the race does, whether it's worked by a button or a key.
import ./dragging
import ./fixing
import ./machine { Gear, Length, Machine, Nudge, Setting }
import ./planets { Planet }
import ./session

pub fn swap_gear(gear: Gear) {
  session.adjust(session.chosen, Setting { ..session.setting, gear })
}

pub fn stretch_arm(length: Length) {
  dragging.keep()
  session.set_length(session.chosen, length)
}

pub fn reverse_wheel() {
  is_reversed = not session.setting.is_reversed
  session.adjust(session.chosen, Setting { ..session.setting, is_reversed })
}

// The fixer is sent away here, since it wouldn't notice two nudges that cancel between its looks.
pub fn nudge(nudge: Nudge) {
  fixing.call_fixer.stop()
  session.nudge(session.chosen, nudge)
}

pub fn unrig() {
  dragging.keep()
  for planet in Planet.all { session.adjust(planet, Machine().setting(planet)) }
}

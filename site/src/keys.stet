import widgets/shortcuts { Command }
import ./clock
import ./fixing
import ./machine { Nudge, gears }
import ./planets { Planet, planet_count }
import ./prompter
import ./rigging
import ./session

pub type Order =
  | pause
  | hurry
  | rehearse
  | next_planet
  | next_gear
  | reverse_wheel
  | nudge(Nudge)
  | call_fixer

pub const commands: List<Command<Order>> = [
  Command { id: :pause, label: "Pause or run", keys: "p" },
  Command { id: :hurry, label: "Hurry to the bell", keys: "h" },
  Command { id: :rehearse, label: "Rehearse, or stop (also Escape)", keys: "e" },
  Command { id: :next_planet, label: "Next planet", keys: "n" },
  Command { id: :next_gear, label: "Next gear", keys: "g" },
  Command { id: :reverse_wheel, label: "Reverse the wheel", keys: "r" },
  Command { id: :nudge(:counterclockwise), label: "Nudge 30° counterclockwise", keys: "x" },
  Command { id: :nudge(:clockwise), label: "Nudge 30° clockwise", keys: "c" },
  Command { id: :call_fixer, label: "Call the fixer", keys: "f" },
]

var listener = shortcuts.Listener()

pub fn press(event: KeyEvent) {
  if event.key == "Escape" and not event.repeat { prompter.close() }
  order = @listener.press(event, commands) else return
  if event.repeat { return }
  match order {
    :pause => clock.toggle_pause()
    :hurry => clock.toggle_hurry()
    :rehearse => prompter.toggle()
    :next_planet => session.choose(Planet.all[(Int(session.chosen) + 1) % planet_count])
    :next_gear =>
      rigging.swap_gear(gears.first_where(gear => gear > session.setting.gear) else gears[0])
    :reverse_wheel => rigging.reverse_wheel()
    :nudge(nudge) => rigging.nudge(nudge)
    :call_fixer => fixing.call_fixer()
  }
}

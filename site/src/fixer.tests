import ./machine { Arm, Nudge }

// Each arm has a setting, and starts so many percent of the way round.
fn machine_of(arms: [(Setting, u8); 6]) -> Machine {
  var machine = Machine()
  for i, (setting, percent) in arms { machine.arms[i] = Arm(setting, percent_round: percent) }
  machine
}

fn race_after(machine: Machine, beats: Int) -> Race {
  var race = Race(machine)
  for _ in 0..beats { _ = race.run(race.ms_to_beat()) }
  race
}

fn find_plan(race: Race, favorite: Planet) -> List<Tweak>? {
  var search = Search(race, favorite)
  while search.step() == :searching {}
  if search.step() == :found { search.plan() } else { none }
}

fn can_win(race: Race, favorite: Planet) -> Bool {
  plan = find_plan(race, favorite) else return false

  // It has only the gears in the tray and the notches on the slider, like anyone else.
  for tweak in plan {
    expect tweak.to.gear == tweak.from.gear or gears.has(tweak.to.gear)
    expect tweak.to.length == tweak.from.length or tweak.to.length % 5 == 0
  }

  var rigged = copy race
  for tweak in plan { rigged.adjust(tweak.planet, tweak.to) }
  rigged.forecast().winner() == favorite
}

test "any planet can win the first election, in the 15 seconds that the page opens with" {
  expect can_win(race_after(Machine(), 500), Planet.all[each(0..6)])
}

test "given a whole term, any planet can win from any arrangement" (
  arms: [(Setting, u8); 6],
  favorite: Planet,
) {
  set_time_limit(2m)
  expect can_win(Race(machine_of(arms)), favorite)
}

// The fixer can fail in a term's last seconds, and says so. These are all but the last ten.
type TimeInTerm = Int where 0 <= it <= 30_000

// The last tinkering leaves an arm still sliding, and the time may fall between two beats.
test "any planet can win from the middle of a term, whatever goodwill the others have earned" (
  arms: [(Setting, u8); 6],
  ms: TimeInTerm,
  last_tinkering: (Planet, Setting),
  favorite: Planet,
) {
  set_time_limit(4m)
  var race = race_after(machine_of(arms), ms / 50)
  if ms % 50 > 0 { _ = race.run(ms % 50) }
  race.adjust(last_tinkering.0, last_tinkering.1)
  expect can_win(race, favorite)
}

test "any planet can win each of the first eight elections, asked for 2, 5 or 30 seconds in" {
  set_time_limit(2m)
  race = race_after(Machine(), 800 * each(0..8) + 20 * each(2, 5, 30))
  expect not race.gauges.is_empty()
  for favorite in Planet.all { expect can_win(race, favorite) }
}

test "the fixer allows for nudges that have yet to be made" (
  nudges: List<(Planet, Nudge)>,
  favorite: Planet,
) {
  set_time_limit(2m)
  var race = race_after(Machine(), 500)
  for (planet, nudge) in nudges { race.nudge(planet, nudge) }
  expect can_win(race, favorite)
}

test "any planet can win when all six start in one spot, on one setting" {
  arm = Arm(Setting { gear: 2, length: each(60, 250) })
  expect can_win(Race(Machine { arms: [arm; 6] }), Planet.all[each(0..6)])
}

test "a planet can win against five rivals who travel in a pack, however long they've done so" {
  set_time_limit(2m)
  var machine = Machine { arms: [Arm(Setting { gear: 2, length: 134 }); 6] }
  machine.arms[0] = Arm(Setting { gear: 2, length: 60 })
  expect can_win(race_after(machine, 20 * each(0, 5, 30)), :cinder)
}

test "a planet that's going to win needs no help, and one beat is too little for Rime" {
  expect find_plan(Race(Machine()), :bombast) == some(List<Tweak>())
  expect find_plan(race_after(Machine(), 799), :rime) is none
}

test "the fixer owns up to each change" {
  from = Setting { gear: 3, length: 250, is_reversed: true }
  expect Tweak { planet: :rime, from, to: Setting { gear: 5, length: 60 } }.sentence()
    == "Rime now has a gear of 20 teeth, an arm of 60 mm and its wheel reversed."
}

import ./machine { Arm }

fn race_after(machine: Machine, beats: Int) -> Race {
  var race = Race(machine)
  for _ in 0..beats { _ = race.run(race.ms_to_beat()) }
  race
}

fn find_plan(race: Race, favorite: Planet) -> List<Tweak>? {
  var search = Search(race, favorite)
  while search.step() == :searching {}
  if search.step() == :found { search.plan() } else { none }
}

fn can_win(race: Race, favorite: Planet) -> Bool {
  plan = find_plan(race, favorite) else return false
  var rigged = copy race
  for tweak in plan { rigged.adjust(tweak.planet, tweak.to) }
  rigged.forecast().winner() == favorite
}

test "any planet can win the first election, in the 15 seconds that the page opens with" {
  expect can_win(race_after(Machine(), 500), Planet.all[each(0..6)])
}

test "given a whole term, any planet can win from any arrangement" (
  arms: [(Setting, u8); 6],
  favorite: Planet,
) {
  set_time_limit(2m)
  var machine = Machine()
  for i, (setting, percent) in arms { machine.arms[i] = Arm(setting, percent_round: percent) }
  expect can_win(Race(machine), favorite)
}

test "any planet can win when all six start in one spot, on one setting" {
  arm = Arm(Setting { gear: 2, length: each(60, 250) })
  expect can_win(Race(Machine { arms: [arm; 6] }), Planet.all[each(0..6)])
}

test "a planet can win against five rivals who travel in a pack" {
  var machine = Machine { arms: [Arm(Setting { gear: 2, length: 134 }); 6] }
  machine.arms[0] = Arm(Setting { gear: 2, length: 60 })
  expect can_win(Race(machine), :cinder)
}

test "a planet that's going to win needs no help, and one beat is too little for Rime" {
  expect find_plan(Race(Machine()), :bombast) == some(List<Tweak>())
  expect find_plan(race_after(Machine(), 799), :rime) is none
}

test "the fixer owns up to each change" {
  from = Setting { gear: 3, length: 250, is_reversed: true }
  expect Tweak { planet: :rime, from, to: Setting { gear: 5, length: 60 } }.sentence()
    == "Rime now has a gear of 20 teeth, an arm of 60 mm and its wheel reversed."
}

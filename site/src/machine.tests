// Every arm starts out 100 mm long and pointing right.
fn machine_with(gear: Gear, is_reversed: Bool = false) -> Machine {
  Machine { arms: [Arm(Setting { gear, length: 100, is_reversed }); planet_count] }
}

test "an arm goes round as many times in a cycle as its gear says" {
  var machine = machine_with(5)
  machine.run(cycle_ms / 20)
  expect machine.place(:moss) == Point { x: 0, y: 10_000 }
  machine.run(cycle_ms * 19 / 20)
  expect machine.arm(:moss).degrees() == 1800.0
}

test "a reversed arm goes round the other way" {
  var machine = machine_with(5, is_reversed: true)
  machine.run(cycle_ms / 20)
  expect machine.place(:moss) == Point { x: 0, y: -10_000 }
}

test "an arm slides to its new length and stops there" {
  var machine = machine_with(2)
  machine.adjust(:rime, Setting { gear: 2, length: 200 })
  machine.adjust(:moss, Setting { gear: 2, length: 60 })
  machine.run(250)
  expect machine.arm(:rime).extent == 12_000 and machine.arm(:moss).extent == 8000
  machine.run(5000)
  expect machine.arm(:rime).extent == 20_000 and machine.arm(:moss).extent == 6000
}

test "it makes no difference how the time is cut up" (setting: Setting, first: u16, second: u16) {
  var in_two = Machine()
  in_two.adjust(:vesper, setting)
  var in_one = copy in_two
  in_two.run(first)
  in_two.run(second)
  in_one.run(Int(first) + second)
  expect in_two == in_one
}

test "a planet is where its arm points, to within a hair, however long the machine has run" (
  setting: Setting,
  cycles: u32,
  ms: u16,
) {
  tip = Arm(setting).after(Int(cycles) * cycle_ms + ms).tip()
  turns = F64(setting.gear) * F64(ms) / 37_000.0
  angle = (if setting.is_reversed { -360.0 * turns } else { 360.0 * turns }).to_radians()
  expect F64(tip.x).is_near(100.0 * F64(setting.length) * angle.cos(), 0.501)
  expect F64(tip.y).is_near(100.0 * F64(setting.length) * angle.sin(), 0.501)
}

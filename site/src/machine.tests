// Every arm starts out 100 mm long and pointing right.
fn machine_with(gear: Gear, is_reversed: Bool = false) -> Machine {
  Machine { arms: [Arm(Setting { gear, length: 100, is_reversed }); planet_count] }
}

test "an arm goes round as many times in a cycle as its gear says" {
  var machine = machine_with(5)
  machine.run(cycle_ms / 20)
  expect machine.place(:moss) == Point { x: 0, y: 10_000 }
  machine.run(cycle_ms * 19 / 20)
  expect machine.arm(:moss).degrees() == 1800.0
}

test "a reversed arm goes round the other way" {
  var machine = machine_with(5, is_reversed: true)
  machine.run(cycle_ms / 20)
  expect machine.place(:moss) == Point { x: 0, y: -10_000 }
}

test "an arm slides to its new length and stops there" {
  var machine = machine_with(2)
  machine.adjust(:rime, Setting { gear: 2, length: 200 })
  machine.adjust(:moss, Setting { gear: 2, length: 60 })
  machine.run(250)
  expect machine.arm(:rime).extent == 12_000 and machine.arm(:moss).extent == 8000
  machine.run(5000)
  expect machine.arm(:rime).extent == 20_000 and machine.arm(:moss).extent == 6000
}

test "it makes no difference how the time is cut up" (
  setting: Setting,
  nudges: List<Nudge>,
  first: u16,
  second: u16,
) {
  var in_two = Machine()
  in_two.adjust(:vesper, setting)
  for nudge in nudges { in_two.nudge(:vesper, nudge) }
  var in_one = copy in_two
  in_two.run(first)
  in_two.run(second)
  in_one.run(Int(first) + second)
  expect in_two == in_one
}

test "a planet is where its arm points, to within a hair, however long the machine has run" (
  setting: Setting,
  cycles: u32,
  ms: u16,
) {
  tip = Arm(setting).after(Int(cycles) * cycle_ms + ms).tip()
  turns = F64(setting.gear) * F64(ms) / 37_000.0
  angle = (if setting.is_reversed { -360.0 * turns } else { 360.0 * turns }).to_radians()
  expect F64(tip.x).is_near(100.0 * F64(setting.length) * angle.cos(), 0.501)
  expect F64(tip.y).is_near(100.0 * F64(setting.length) * angle.sin(), 0.501)
}

test "a nudge swings an arm 30° in a quarter of a second, whichever way its wheel turns" {
  plain = machine_with(5, is_reversed: each(false, true)).arm(:moss)
  (nudge, sign) = each((Nudge.clockwise, 1.0), (Nudge.counterclockwise, -1.0))
  for (ms, degrees) in [(0, 0.0), (125, 15.0), (250, 30.0), (9000, 30.0)] {
    gain = plain.nudged(nudge).after(ms).degrees() - plain.after(ms).degrees()
    expect gain.is_near(sign * degrees, 0.000001)
  }
}

test "nudges that pile up go the shorter way round, and half a turn goes clockwise" {
  for (presses, degrees) in [(5, 150), (6, 180), (-6, 180), (7, -150), (12, 0), (-1201, -30)] {
    var arm = machine_with(5).arm(:moss)
    for _ in 0..presses.abs() {
      arm = arm.nudged(if presses > 0 { :clockwise } else { :counterclockwise })
    }

    expect to_degrees(arm.owed) == F64(degrees)
  }
}

// The plain model just counts the presses. Each is followed by a wait that's often mid-swing.
test "nudges add up, however they're spaced and whatever the settings do meanwhile" (
  presses: List<(Nudge, u8, Setting)>,
) {
  var nudged = Machine(), plain = Machine(), degrees = 0.0
  for (nudge, ms, setting) in presses {
    nudged.nudge(:rime, nudge)
    degrees += if nudge == :clockwise { 30.0 } else { -30.0 }
    nudged.adjust(:rime, setting)
    plain.adjust(:rime, setting)
    nudged.run(ms)
    plain.run(ms)
  }

  nudged.run(1500)
  plain.run(1500)
  error = nudged.arm(:rime).degrees() - plain.arm(:rime).degrees() - degrees
  expect (error + 180.0).floor_mod(360.0).is_near(180.0, 0.000001)
  expect nudged.arms[..5] == plain.arms[..5] and nudged.arm(:rime).extent == plain.arm(:rime).extent
}

test "at every millisecond of a cycle, an arm that's never nudged is just where its gear puts it" {
  arm = Arm(Setting { gear: 3, length: 250 })
  for ms in 0..cycle_ms {
    expect arm.after(ms).tip() == Point.polar(25_000, F64(3 * ms % 37_000) * 360.0 / 37_000.0)
  }
}

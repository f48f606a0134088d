import ./geometry { squared_distance }

fn run_to_bell(edit orrery: Orrery, step_ms: Int = 50) -> Poll {
  loop {
    if orrery.run(min(step_ms, orrery.race.ms_to_beat())) is some(poll) { return poll }
  }
}

// These winners were worked out by a separate model, in floating point.
test "left alone, the office changes hands among everyone but Rime" {
  var orrery = Orrery(Machine())
  winners = List.filled_by(8, _ => run_to_bell(edit orrery).winner())
  expect winners == [:bombast, :duchess, :vesper, :duchess, :vesper, :bombast, :cinder, :moss]

  // After 37 terms, every arm is back where it began.
  for _ in 8..37 { expect run_to_bell(edit orrery).winner() != :rime }
}

test "the forecast comes true at any frame rate" (planet: Planet, setting: Setting, frame: u8) {
  var orrery = Orrery(Machine())
  _ = orrery.run(13)
  orrery.adjust(planet, setting)
  forecast = orrery.race.forecast()
  expect run_to_bell(edit orrery, step_ms: Int(frame) + 4) == forecast
}

test "the axle swings round the ruler at arm's length" {
  var orrery = Orrery(Machine())
  _ = run_to_bell(edit orrery)
  expect orrery.axle() == Point {} and orrery.is_in_procession()
  for _ in 0..60 { _ = orrery.run(50) }
  expect orrery.place(:bombast) == Point {}
  expect F64(squared_distance(orrery.axle(), Point {})).sqrt().is_near(18_000.0, 1.0)
}

test "no planet leaps across the sheet, through any tinkering and two elections" (
  changes: List<(Planet, Setting)>,
) {
  var orrery = Orrery(Machine())
  for step in 0..3400 {
    before = Planet.all.map(planet => orrery.place(planet))
    if step % 150 == 0 and changes.get(step / 150) is some((planet, setting)) {
      orrery.adjust(planet, setting)
    }

    // Two of the fastest arms and a procession come to under 1.3 mm a millisecond.
    _ = orrery.run(25)
    for i, planet in Planet.all {
      expect squared_distance(before[i], orrery.place(planet)) < 3250 * 3250
    }
  }
}

// A jolt of a few millimeters would pass for ordinary motion in a longer step.
test "a procession starts and ends without a jolt, from one millisecond to the next" {
  var orrery = Orrery(Machine())
  for _ in 0..3 {
    while orrery.race.ms_to_bell() > 50 { _ = orrery.run(50) }
    for _ in 0..3100 {
      before = orrery.axle()
      _ = orrery.run(1)
      expect squared_distance(before, orrery.axle()) < 80 * 80
    }
  }
}

test "no planet leaps when nudges pile up on the fastest arms, in a procession or out of it" (
  piles: List<(Planet, Nudge, u8)>,
) {
  var orrery = Orrery(Machine())
  for i, planet in Planet.all {
    orrery.adjust(planet, Setting { gear: 12, length: 250, is_reversed: i % 2 == 0 })
  }

  while orrery.race.ms_to_bell() > 1000 { _ = orrery.run(50) }
  for step in 0..1000 {
    before = orrery.places()
    if step % 20 == 0 and piles.get(step / 20) is some((planet, nudge, presses)) {
      for _ in 0..=presses { orrery.nudge(planet, nudge) }
      expect orrery.places() == before
    }

    // Two swings add 1.05 mm a millisecond to the 1.3 that's possible without them.
    _ = orrery.run(5)
    for i, place in orrery.places() { expect squared_distance(before[i], place) < 1175 * 1175 }
  }
}

test "a nudge that the bell interrupts is finished in the next term" {
  var nudged = Orrery(Machine())
  while nudged.race.ms_to_bell() > 100 { _ = nudged.run(50) }
  var plain = copy nudged
  nudged.nudge(:rime, :clockwise)
  for degrees in [6.0, 12.0, 18.0, 24.0, 30.0, 30.0] {
    _ = nudged.run(50)
    _ = plain.run(50)
    gain = nudged.race.machine.arm(:rime).degrees() - plain.race.machine.arm(:rime).degrees()
    expect gain.is_near(degrees, 0.000001)
  }
}

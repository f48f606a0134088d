import ./machine { Arm, Machine, Setting }
import ./svg_text { points_in }

fn chronicle_after(seconds: Int, frame_ms: Int = 1000) -> Chronicle {
  var orrery = Orrery(Machine()), chronicle = Chronicle()
  for _ in 0..seconds * 1000 / frame_ms { chronicle.follow(edit orrery, frame_ms) }
  chronicle
}

test "a reign that's left alone closes its flower, in which the ruler draws nothing" {
  reign = chronicle_after(80).past[1]
  expect reign.ruler == some(Planet.bombast) and reign.flower.trail(:bombast).end is none
  for pen in Planet.all.filter(planet => planet != :bombast) {
    points = reign.flower.trail(pen).points.words().list()
    expect points.size == 741 and points.first() == points.last()
    expect reign.flower.trail(pen).is_closed()
  }

  // Rime's arm and Bombast's come to 430 mm when they point opposite ways.
  expect reign.flower.radius_mm.is_near(430.0, 0.1)
}

// Five planets turn in step, and Moss goes the other way to call on them all.
fn machine_rigged_for_moss() -> Machine {
  var machine = Machine()
  for planet in Planet.all {
    length = machine.setting(planet).length
    machine.adjust(planet, Setting { gear: 3, length, is_reversed: planet == :moss })
  }

  machine
}

test "a ruler who wins time after time has a promise and a closed flower for each reign" {
  var orrery = Orrery(machine_rigged_for_moss()), chronicle = Chronicle()
  chronicle.follow(edit orrery, 200_000)
  expect chronicle.past.size == 5 and chronicle.terms_won(:moss) == 5
  expect chronicle.past[1..].map(reign => reign.promise) == [
    "An ocean in every crater, a moon over every door.",
    "I shall make the void itself habitable.",
    "It will be spring everywhere, all at once.",
    "The tides will come in, and this time they will stay.",
  ]
  expect chronicle.current.promise == chronicle.past[1].promise
  for reign in chronicle.past {
    for pen in Planet.all.filter(planet => some(planet) != reign.ruler) {
      trail = reign.flower.trail(pen)
      expect trail.is_closed() and trail.points.words().list().size == 741
    }
  }
}

// Where a planet is in millimeters, if its arm began pointing right. This shares no code with the
// page.
fn plain_place(setting: Setting, ms: Int) -> (F64, F64) {
  turns = F64(setting.gear) * F64(ms) / if setting.is_reversed { -37_000.0 } else { 37_000.0 }
  angle = (360.0 * turns).to_radians()
  (F64(setting.length) * angle.cos(), F64(setting.length) * angle.sin())
}

test "on any machine, each pen draws its planet's orbit as the ruler sees it" (
  settings: [Setting; 6],
) {
  set_time_limit(2m)
  var machine = Machine()
  for i, setting in settings { machine.arms[i] = Arm(setting) }
  var orrery = Orrery(machine), chronicle = Chronicle()
  chronicle.follow(edit orrery, 80_000)
  reign = chronicle.past[1]
  ruler = reign.ruler else panic("only the first reign is the Sun's")
  expect reign.flower.trail(ruler).points == ""
  for pen in Planet.all.filter(planet => planet != ruler) {
    points = points_in(reign.flower.trail(pen).points)
    expect points.size == 741 and reign.flower.trail(pen).is_closed()
    for beat, drawn in points {
      place = plain_place(settings[Int(pen)], 43_000 + 50 * beat)
      throne = plain_place(settings[Int(ruler)], 43_000 + 50 * beat)
      expect drawn.x.is_near(place.0 - throne.0, 0.061)
        and drawn.y.is_near(place.1 - throne.1, 0.061)
    }
  }
}

test "the flowers don't depend on the frame rate" {
  expect chronicle_after(50, frame_ms: 16) == chronicle_after(50)
}

test "a planet that's returned to office makes a new promise" {
  chronicle = chronicle_after(240)
  expect chronicle.past[1].promise == "I shall double the size of infinity."
  expect chronicle.current.promise == "More gravity for all, and the comets will pay for it."
  expect Planet.all.map(planet => chronicle.terms_won(planet)) == [0, 2, 0, 2, 2, 0]
}

test "each elected reign keeps the board from just before its bell" {
  var orrery = Orrery(Machine()), chronicle = Chronicle()
  var boards: List<Poll?> = [none]
  for _ in 0..3 {
    chronicle.follow(edit orrery, 39_999)
    boards.push(orrery.race.gauges.poll())
    chronicle.follow(edit orrery, 1)
    expect chronicle.past.map(reign => reign.count) + [chronicle.current.count] == boards
  }
}

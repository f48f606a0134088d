import ./ballots { points_along_arrows }
import ./lettering { font_sizes }
import ./machine { Arm, Machine, Setting }
import ./tubes

data Survey { deepest_overlap: F64 = 0.0, longest_step: F64 = 0.0, shivers: Int = 0 }

// How far the tags overlap one another or the crown at worst, leaving out their margins.
fn deepest_overlap(tags: Tags, orrery: Orrery) -> F64 {
  crown = Vector.to(if orrery.ruler is some(ruler) { orrery.place(ruler) } else { orrery.axle() })
  boxes = Planet.all.map(planet => {
    box = tags.tags[Int(planet)].box_at(Vector.to(orrery.place(planet)))
    Rect { ..box, half: box.half.minus(Vector { x: margin, y: margin }) }
  })

  var deepest = 0.0
  for i, box in boxes {
    deepest = max(deepest, box.way_off_circle(crown, 66.0).length())
    for other in boxes[..i] { deepest = max(deepest, box.way_off(other).length()) }
  }

  deepest
}

// Watches 5,500 frames of 16 ms, which take in two bells. A shiver is a move of over 2 mm that's
// reversed in the next frame, and again in the one after. Once in a hundred frames, the next planet
// gets `presses` nudges.
fn survey(machine: Machine, font_size: F64, presses: Int = 0) -> Survey {
  var orrery = Orrery(machine), tags = Tags(font_size, headroom: tubes.headroom), found = Survey {}
  var last_steps = [Vector {}; 6], has_turned = [false; 6]
  tags.settle(orrery.places(), none)
  for frame in 0..5500 {
    if frame % 100 == 0 {
      for _ in 0..presses { orrery.nudge(Planet.all[frame / 100 % 6], :clockwise) }
    }

    before = copy tags
    first_ms = min(16, orrery.race.ms_to_beat())
    for ms in [first_ms, 16 - first_ms].filter(part => part > 0) {
      _ = orrery.run(ms)
      tags.follow(orrery, ms)
    }

    found.deepest_overlap = max(found.deepest_overlap, deepest_overlap(tags, orrery))
    for i, planet in Planet.all {
      step = tags.name(planet).middle.minus(before.name(planet).middle)
      turns = step.x * last_steps[i].x + step.y * last_steps[i].y < -4.0
      if turns and has_turned[i] { found.shivers += 1 }
      (last_steps[i], has_turned[i]) = (step, turns)
      found.longest_step = max(found.longest_step, step.length())
    }
  }

  found
}

// Every arm has one length, so planets go right through each other and the ruler.
fn collision_course() -> Machine {
  var machine = Machine()
  for i, arm in Machine().arms {
    machine.arms[i] = Arm(Setting { ..arm.setting, length: 250 }, percent_round: 17 * i)
  }

  machine
}

// This is less than half the height of a tag. Lettering over 34 mm is only for a sheet that's
// smaller than a phone's, where a longer step looks no longer.
fn longest_allowed(font_size: F64) -> F64 { 25.0 * max(font_size / 34.0, 1.0) }

test "small or large, the tags keep clear of each other and the crown, and don't jump or shiver" {
  set_time_limit(2m)
  size = F64(font_sizes[each(0..font_sizes.size)])
  found = survey(each(Machine(), collision_course()), size)
  expect found.deepest_overlap == 0.0

  // That's one in a thousand of their moves.
  expect found.longest_step < longest_allowed(size) and found.shivers < 33
}

test "the tags keep clear while their planets are nudged, a little or a long way" {
  set_time_limit(2m)
  size = F64(font_sizes[each(0..font_sizes.size)])
  found = survey(Machine(), size, presses: each(1, 6, 7, 11))
  expect found.deepest_overlap == 0.0

  // A step is measured from the planet, and a swing can carry that 8.4 mm away from a tag that's
  // held up by another.
  expect found.longest_step < longest_allowed(size) + 8.4 and found.shivers < 33
}

test "six planets in one spot have their tags spread out" {
  set_time_limit(2m)
  pack = Machine { arms: [Arm(Setting { gear: 2, length: each(60, 250) }); 6] }
  found = survey(pack, F64(font_sizes[each(0..font_sizes.size)]))
  expect found.deepest_overlap == 0.0 and found.shivers < 33
}

test "names that are settled on a still picture are clear, wherever they were before" {
  var orrery = Orrery(Machine()), tags = Tags(F64(font_sizes[each(0..font_sizes.size)]))
  beats = each(1, 37)
  for _ in 0..400 {
    for _ in 0..beats { _ = orrery.run(50) }
    arrows = points_along_arrows(orrery.race.gauges.poll(), orrery.places())
    tags.settle(orrery.places(), orrery.ruler, arrows: arrows)
    expect deepest_overlap(tags, orrery) == 0.0
  }
}

test "names and gauges that are lettered afresh are clear, at any moment" {
  set_time_limit(2m)
  var orrery = Orrery(each(Machine(), collision_course()))
  size = F64(font_sizes[each(0..font_sizes.size)])
  for _ in 0..1600 {
    _ = orrery.run(50)
    var tags = Tags(size, headroom: tubes.headroom)
    tags.settle(orrery.places(), orrery.ruler)
    expect deepest_overlap(tags, orrery) == 0.0
  }
}

test "a name gives up its berth to an arrow, and doesn't go back for no reason" {
  places = [-400, -200, 200, 400, -300, 300].map(mm => Point.from_mm(F64(mm), F64(mm % 200) * 3.0))
  var tags = Tags(15.0)
  first = tags.name(:cinder)
  tags.settle(places, none, arrows: [Vector.to(places[0]).plus(first.middle)])
  second = tags.name(:cinder)
  tags.settle(places, none)
  expect second.nearest_to(first.middle) != first.middle and tags.name(:cinder) == second
}

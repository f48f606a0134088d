import ./geometry { mm_between }
import ./machine { Machine, Nudge, Setting }
import ./realm { Realm }

fn realm_at(ms: Int) -> Realm {
  var realm = Realm(Machine())
  realm.advance(ms)
  realm
}

// Runs the real thing to the bell, and stops at each scene to compare it.
fn check_comes_true(take realm: Realm, frame_ms: Int) {
  scenes = rehearse(realm.orrery)
  var now = realm.orrery.race.elapsed_ms
  expect scenes[0].elapsed_ms == now and scenes.size == 801 - now / 50
  for scene in scenes {
    while now < scene.elapsed_ms {
      ms = min(frame_ms, scene.elapsed_ms - now)
      realm.advance(ms)
      now += ms
    }

    for planet in Planet.all {
      expect scene.places[Int(planet)] == realm.orrery.place(planet)
    }

    if now < 40_000 { expect scene.poll == realm.orrery.race.gauges.poll() }
  }

  expect now == 40_000 and realm.chronicle.current.count == scenes.last()?.poll
}

test "a rehearsal comes true from any moment, after any tinkering, at any frame rate" (
  ms: u16,
  planet: Planet,
  setting: Setting,
  nudges: List<(Planet, Nudge)>,
  frame: u8,
) {
  set_time_limit(2m)
  var realm = realm_at(ms)
  realm.adjust(planet, setting)
  for (nudged, nudge) in nudges { realm.nudge(nudged, nudge) }
  check_comes_true(realm, Int(frame) + 7)
}

test "a rehearsal comes true from just before a bell, from the stroke, and from the procession" {
  check_comes_true(realm_at(each(39_949, 39_950, 39_999, 40_000, 81_013)), 16)
}

test "the ruler is carried to the middle and is still there at the bell, though it will lose" {
  scenes = rehearse(realm_at(41_000).orrery)
  offsets = scenes.map(scene => mm_between(scene.places[Int(Planet.bombast)], Point {}))
  expect offsets[0].round() == 133.0 and offsets[39] > 0.0
  expect scenes[40].elapsed_ms == 3000 and offsets[40..].all(mm => mm == 0.0)
  expect scenes.last()?.poll.winner() == some(Planet.duchess)
}

test "a pass can be under way at either end or last for one scene, and 100 mm is too far" {
  scenes = [0, 9999, 10_000, 5000, 20_000, 20_000, 100].map(hairs => Scene {
    elapsed_ms: 0,
    places: [Point {}, Point { x: hairs }],
    poll: Poll { readings: [[0; 6]; 6] },
  })

  expect passes(scenes, :cinder, :vesper).map(pass => (pass.first, pass.last))
    == [(0, 1), (3, 3), (6, 6)]
}

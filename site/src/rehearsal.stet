// The rest of a term, played out on a copy of the orrery.
import ./election { Poll }
import ./geometry { Point }
import ./goodwill { closeness }
import ./orrery { Orrery }
import ./planets { Planet }
import ./race { beat_ms, follows_from_itself, has_one_future, term_ms }

// What the sheet and the board will show, so far into the term.
pub data Scene { elapsed_ms: Int, places: List<Point>, poll: Poll }

pub fn Scene.moment(self) -> Text {
  if @elapsed_ms == term_ms { return "At the bell" }
  hundredths = (term_ms - @elapsed_ms).ceil_div(10)
  "{hundredths / 100}.{(hundredths % 100).zero_pad(2)} s before the bell"
}

fn scene_of(orrery: Orrery) -> Scene {
  Scene {
    elapsed_ms: orrery.race.elapsed_ms,
    places: orrery.places(),
    poll: orrery.race.gauges.poll(),
  }
}

// Left alone until this scene's moment, the orrery has just these places and readings.
spec fn Scene.comes_true(self, start: Orrery) -> Bool {
  every real: Orrery {
    if real.follows_from(start) and real.race.elapsed_ms == @elapsed_ms {
      @poll == real.race.gauges.poll()
        and every planet: Planet { @places.get(Int(planet)) == real.place(planet) }
    }
  }
}

spec fn Scene.is_the_bell(self, start: Orrery) -> Bool {
  start.race.is_heading_for(@poll) and every planet: Planet {
    @places.get(Int(planet)) is some(place) and start.strikes_with(planet, place)
  }
}

// A scene for now, and one for each beat up to the bell. At the stroke itself the old ruler is
// still in the middle, and the readings are those that decide the election.
pub fn rehearse(orrery: Orrery) -> List<Scene> {
  claim result.size == orrery.race.ms_to_bell().ceil_div(beat_ms) + 1
  claim every i, scene in result {
    scene.elapsed_ms == max(orrery.race.elapsed_ms, (orrery.race.elapsed_ms / 50 + i) * 50)
  }

  claim every i in 0..result.size - 1 { result[i].comes_true(orrery) }
  claim result[result.size - 1].is_the_bell(orrery)

  proof follows_from_itself(orrery.race)
  var stand_in = copy orrery
  var scenes = List<Scene>()
  loop {
    invariant stand_in.follows_from(orrery)
    invariant stand_in.race.elapsed_ms
      == max(orrery.race.elapsed_ms, (orrery.race.elapsed_ms / 50 + scenes.size) * 50)
    invariant stand_in.race.is_heading_for(orrery.race.forecast())
    invariant every i, scene in scenes {
      scene.elapsed_ms == max(orrery.race.elapsed_ms, (orrery.race.elapsed_ms / 50 + i) * 50)
    }

    invariant every scene in scenes { scene.comes_true(orrery) }

    prove every real: Orrery {
      if real.follows_from(orrery) and real.race.elapsed_ms == stand_in.race.elapsed_ms {
        real == stand_in
      }
    } by {
      if real.follows_from(orrery) and real.race.elapsed_ms == stand_in.race.elapsed_ms {
        has_one_future(orrery.race, real.race, stand_in.race)
      }
    }

    scenes.push(scene_of(stand_in))
    if stand_in.run(stand_in.race.ms_to_beat()) is some(poll) {
      scenes.push(Scene { elapsed_ms: term_ms, places: stand_in.places(), poll })
      return scenes
    }
  }
}

// The first and last of a run of scenes in which two planets keep company.
pub data Pass { first: Int, last: Int }

pub fn passes(scenes: [Scene], planet: Planet, voter: Planet) -> List<Pass> {
  claim every i, scene in scenes {
    (any pass in result { pass.first <= i <= pass.last })
      == (closeness(scene.places[Int(planet)], scene.places[Int(voter)]) > 0)
  }

  var found = List<Pass>()
  for i, scene in scenes {
    invariant every pass in found { pass.first <= pass.last < i }

    if closeness(scene.places[Int(planet)], scene.places[Int(voter)]) == 0 { continue }
    if found.last()?.last == i - 1 {
      found[found.size - 1].last = i
    } else {
      found.push(Pass { first: i, last: i })
    }
  }

  found
}

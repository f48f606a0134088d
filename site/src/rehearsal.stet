// The rest of a term, played out on a copy of the orrery.
import ./election { Poll }
import ./geometry { Point }
import ./goodwill { closeness }
import ./orrery { Orrery }
import ./planets { Planet }
import ./race { term_ms }

// What the sheet and the board will show, so far into the term.
pub data Scene { elapsed_ms: Int, places: List<Point>, poll: Poll }

pub fn Scene.moment(self) -> Text {
  if @elapsed_ms == term_ms { return "At the bell" }
  hundredths = (term_ms - @elapsed_ms).ceil_div(10)
  "{hundredths / 100}.{(hundredths % 100).zero_pad(2)} s before the bell"
}

fn scene_of(orrery: Orrery) -> Scene {
  Scene {
    elapsed_ms: orrery.race.elapsed_ms,
    places: orrery.places(),
    poll: orrery.race.gauges.poll(),
  }
}

// A scene for now, and one for each beat up to the bell. At the stroke itself the old ruler is
// still in the middle, and the readings are those that decide the election.
pub fn rehearse(orrery: Orrery) -> List<Scene> {
  var stand_in = copy orrery
  var scenes = List<Scene>()
  loop {
    scenes.push(scene_of(stand_in))
    if stand_in.run(stand_in.race.ms_to_beat()) is some(poll) {
      scenes.push(Scene { elapsed_ms: term_ms, places: stand_in.places(), poll })
      return scenes
    }
  }
}

// The first and last of a run of scenes in which two planets keep company.
pub data Pass { first: Int, last: Int }

pub fn passes(scenes: [Scene], planet: Planet, voter: Planet) -> List<Pass> {
  var found = List<Pass>()
  for i, scene in scenes {
    if closeness(scene.places[Int(planet)], scene.places[Int(voter)]) == 0 { continue }
    if found.last()?.last == i - 1 {
      found[found.size - 1].last = i
    } else {
      found.push(Pass { first: i, last: i })
    }
  }

  found
}

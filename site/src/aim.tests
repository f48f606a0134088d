import test_tabs { css, wait }
import ./helpers { chosen_by_press, gap, on_sheet, open_page, place_of }

with test_tabs

test "a press on Bombast chooses Bombast, though Duchess is passing" {
  set_time_limit(2m)
  tab = open_page()
  wait(1.25s)
  expect gap(tab, on_sheet("bombast"), on_sheet("duchess")) < 37.0
  place = place_of(tab, on_sheet("bombast"))
  expect chosen_by_press(tab, place) == "Bombast"
  expect tab.attribute(css(".candidate:has(.aimed-at)"), "data-planet") == "bombast"
}

// The planets whose rims come within so many millimeters of a point, going by the drawing.
fn planets_within(margin: F64, places: [Vector], spot: Vector) -> List<Planet> {
  Planet.all.filter(planet => places[Int(planet)].minus(spot).length() < planet.radius + margin)
}

test "in every close pass, a press on a planet or just beside it chooses that planet" {
  set_time_limit(4m)
  tab = open_page()
  if each(false, true) {
    tab.click("Hurry")
    wait(4s)
  }

  var pressed = Set<Planet>()
  for _ in 0..36 {
    wait(250ms)
    places = Planet.all.map(planet => place_of(tab, on_sheet(planet.name)))
    for i, planet in Planet.all {
      for other in places {
        way = other.minus(places[i])
        if not (0.0 < way.length() < 60.0) { continue }

        // These are just inside and just outside the rim, on the side that faces the other planet.
        for past_rim in [-3.0, 3.0] {
          spot = places[i].plus(way.times((planet.radius + past_rim) / way.length()))
          if planets_within(past_rim + 4.0, places, spot) != [planet] { continue }
          expect chosen_by_press(tab, spot) == planet.title
          pressed.add(planet)
        }
      }
    }
  }

  expect pressed.size == 6
}

test "a press on the ruler's name, out beyond its crown, chooses the ruler" {
  set_time_limit(2m)
  tab = open_page()
  wait(22s)
  name = place_of(tab, "{on_sheet("bombast")} text")
  expect name.length() > 66.0 and chosen_by_press(tab, name) == "Bombast"
}

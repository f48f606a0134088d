// Where on the sheet a press lands, and which planet it's meant for. Handles and names overlap in a
// close pass, so it doesn't matter which element the press hits.
import page
import ./geometry { Point, half_width, mm_between }
import ./planets { Planet }
import ./tags { Tags }
import ./vector { Vector }

// Each planet has an unseen handle of this size, so that a press needn't be exact.
pub const handle_radius = 38.0

// `sheet` is the box that the drawing just fits in.
pub fn mm_per_pixel(sheet: page.Rect) -> F64 { 2.0 * half_width / min(sheet.width, sheet.height) }

// `x` and `y` are in pixels from the window's corner.
pub fn place_on_sheet(sheet: page.Rect, x: F64, y: F64) -> Point {
  (across, down) = (x - sheet.x - sheet.width / 2.0, y - sheet.y - sheet.height / 2.0)
  Point.from_mm(across * mm_per_pixel(sheet), down * mm_per_pixel(sheet))
}

// A name may stand well away from its planet, and a press out there is for the name's owner.
pub fn planet_meant(pointer: Point, places: [Point], tags: Tags) -> Planet {
  nearest = nearest_planet(pointer, places)
  if places.any(place => mm_between(pointer, place) <= handle_radius) { return nearest }
  named = Planet.all.first_where(planet => {
    spot = Vector.to(pointer.seen_from(places[Int(planet)]))
    tags.name(planet).nearest_to(spot) == spot
  })

  named else nearest
}

// The topmost planet under the pointer, or else the one with the nearest rim. `places` are in the
// order of the ballot, which is the order that they're drawn in.
fn nearest_planet(pointer: Point, places: [Point]) -> Planet {
  Planet.all.reversed()
      .min_by(planet => max(mm_between(pointer, places[Int(planet)]) - planet.radius, 0.0))
    else panic("there's always a planet")
}

test "a small planet can be pressed in front of a large one, and the large one round its edge" {
  places = [900, 800, 700, 0, 600, 5].map(mm => Point.from_mm(F64(mm), 0.0))
  meant = [-30.0, -10.0, 0.0, 17.0, 20.0].map(mm => nearest_planet(Point.from_mm(mm, 0.0), places))
  expect meant == [:bombast, :bombast, :rime, :rime, :bombast]
}

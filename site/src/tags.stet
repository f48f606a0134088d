// Where each planet's name and gauges go. They share a tag, which looks a moment ahead, and glides
// to another berth beside its planet if its own is about to be crowded. It needs a good reason to
// change berths, so it doesn't flicker. Lengths are in millimeters.
import ./boxes { Rect }
import ./geometry { Point, crown_radius, half_width }
import ./orrery { Orrery }
import ./planets { Planet }
import ./race { beat_ms }
import ./vector { Vector }

const margin = 4.0
const arrow_radius = 8.0
const glide_mm_per_ms = 0.5
const beats_ahead = 16
const rethink_ms = 2 * beat_ms

// Moving one tag can crowd another, so they're gone over this many times.
const rounds = 4

// Berths lie in rings, which are this far from a planet's rim.
const gaps: List<F64> = [0.0, 30.0, 60.0, 100.0, 150.0]
const berths_per_ring = 12

// What a berth costs for each millimeter, where 1 is the cost of overlapping another tag.
const cost_of_hiding_crown = 2.0
const cost_of_hiding_planet = 0.3
const cost_of_hiding_arrow = 0.1
const cost_of_gap = 0.06
const cost_of_gliding = 0.005

// Each beat counts for this share of the one before it.
const discount = 0.85

// A tag stays in its berth unless another is cheaper by this much.
const least_saving = 0.3

// Where the planets and the crown are at one moment, and some points along any arrows.
data Glimpse { places: List<Vector>, crown: Vector, arrows: List<Vector> = [] }

// The old Sun is in the middle for as long as it has the crown.
fn Glimpse.new(places: [Point], ruler: Planet?) -> Glimpse {
  crown = if ruler is some(planet) { places[Int(planet)] } else { Point {} }
  Glimpse { places: places.map(place => Vector.to(place)), crown: Vector.to(crown) }
}

// This runs on through a bell, so that the winner's tag makes way for the crown in good time.
fn look_ahead(orrery: Orrery) -> List<Glimpse> {
  var later = copy orrery
  List.filled_by(beats_ahead, _ => {
    _ = later.run(later.race.ms_to_beat())
    Glimpse(later.places(), later.ruler)
  })
}

// An offset is from a planet to the middle of its tag.
data Berth { offset: Vector, gap: F64 }

data Tag { half: Vector, offset: Vector, berth: Berth }

fn Tag.offset_in(self, ms: Int) -> Vector {
  @offset.toward(@berth.offset, glide_mm_per_ms * F64(ms))
}

fn Tag.box_at(self, place: Vector, ms: Int = 0) -> Rect {
  Rect { middle: place.plus(@offset_in(ms)), half: @half }
}

// A tag turns a side or a corner to its planet. The first berth in a ring is straight above.
fn Berth.new(planet: Planet, half: Vector, gap: F64, index: Int) -> Berth {
  angle = (360.0 * F64(index) / F64(berths_per_ring)).to_radians()
  way = Vector { x: angle.sin(), y: -angle.cos() }
  edge = Vector { x: way.x * half.x, y: way.y * half.y }.times(1.0 / max(way.x.abs(), way.y.abs()))
  Berth { offset: edge.plus(way.times(planet.radius + gap)), gap }
}

// The lettering is monospaced, so a name's size is known without measuring it.
fn half_of_name(planet: Planet, font_size: F64) -> Vector {
  Vector { x: 0.33 * font_size * F64(planet.title.size), y: 0.6 * font_size }
}

pub type Tags { pub readonly font_size: F64, headroom: F64, tags: List<Tag> }

// `headroom` is kept above each name, for its gauges if it has any.
pub fn Tags.new(font_size: F64, headroom: F64 = 0.0) -> Tags {
  tags = Planet.all.map(planet => {
    half = half_of_name(planet, font_size).plus(Vector { x: margin, y: margin + headroom / 2.0 })
    berth = Berth(planet, half, 0.0, 0)
    Tag { half, offset: berth.offset, berth }
  })

  Tags { font_size, headroom, tags }
}

// Where a planet's name is, measured from the planet.
pub fn Tags.name(self, planet: Planet) -> Rect {
  middle = @tags[Int(planet)].offset.plus(Vector { y: @headroom / 2.0 })
  Rect { middle, half: half_of_name(planet, @font_size) }
}

// Lays out a still picture, and leaves each tag where it is if that will do.
pub fn Tags.settle(edit self, places: [Point], ruler: Planet?, arrows: [Vector] = []) {
  still = [Glimpse { ..Glimpse(places, ruler), arrows }]

  // With a minute to get there, every berth is within reach.
  for _ in 0..rounds { @choose_berths(still, 60_000) }
  for edit tag in @tags { tag.offset = tag.berth.offset }
  @push_apart(still[0])
}

// Catches up with an orrery that has just run for this long, and no further than the next beat.
pub fn Tags.follow(edit self, orrery: Orrery, ms: Int) {
  for edit tag in @tags { tag.offset = tag.offset_in(ms) }
  @push_apart(Glimpse(orrery.places(), orrery.ruler))
  if orrery.race.elapsed_ms % rethink_ms == 0 { @choose_berths(look_ahead(orrery), beat_ms) }
}

// Even the best berth may be reached by a way that clips a corner, so a tag is pushed round that.
fn Tags.push_apart(edit self, now: Glimpse) {
  for _ in 0..rounds {
    for i, place in now.places {
      for j in 0..i {
        shove = @tags[i].box_at(place).way_off(@tags[j].box_at(now.places[j])).times(0.5)
        @tags[i].offset = @tags[i].offset.plus(shove)
        @tags[j].offset = @tags[j].offset.minus(shove)
      }
    }

    for i, place in now.places {
      shove = @tags[i].box_at(place).way_off_circle(now.crown, crown_radius)
      @tags[i].offset = @tags[i].offset.plus(shove)
    }
  }
}

// Each tag in turn takes the berth that's best, given where the others are bound. The glimpses are
// `step_ms` apart, and the first is that long from now.
fn Tags.choose_berths(edit self, glimpses: [Glimpse], step_ms: Int) {
  for owner in Planet.all {
    @tags[Int(owner)].berth = @best_berth(owner, glimpses, step_ms)
  }
}

// A berth costs more for being crowded, far from its planet, or a long glide away.
fn Tags.best_berth(self, owner: Planet, glimpses: [Glimpse], step_ms: Int) -> Berth {
  tag = @tags[Int(owner)]
  cost_of_staying = cost_of_gap * tag.berth.gap + @crowding(owner, tag, glimpses, step_ms)
  var best = tag.berth, cost_to_beat = cost_of_staying - least_saving
  for gap in gaps {
    // The rings go outward, so once one is too far away to be worth it, so are the rest.
    if cost_of_gap * gap >= cost_to_beat { break }
    for index in 0..berths_per_ring {
      berth = Berth(owner, tag.half, gap, index)
      glide_mm = berth.offset.minus(tag.offset).length()
      cost_if_clear = cost_of_gap * gap + cost_of_gliding * glide_mm
      too_much = cost_to_beat - cost_if_clear
      crowding = @crowding(owner, Tag { ..tag, berth }, glimpses, step_ms, stop_at: too_much)
      if crowding < too_much { (best, cost_to_beat) = (berth, cost_if_clear + crowding) }
    }
  }

  best
}

// The cost of all that a tag would overlap as it glides to its berth and stays there, where sooner
// counts for more. To save time, it stops adding up once it has reached `stop_at`.
fn Tags.crowding(
  self,
  owner: Planet,
  tag: Tag,
  glimpses: [Glimpse],
  step_ms: Int,
  stop_at: F64 = F64.infinity(),
) -> F64 {
  var total = 0.0, weight = 1.0
  for step, glimpse in glimpses {
    if total >= stop_at { break }
    total += weight * @crowding_in(glimpse, owner, tag, (step + 1) * step_ms)
    weight *= discount
  }

  total
}

// The cost of what a tag overlaps in one glimpse, which is `ms` from now. Each overlap is measured
// by the move that would clear it.
fn Tags.crowding_in(self, glimpse: Glimpse, owner: Planet, tag: Tag, ms: Int) -> F64 {
  box = tag.box_at(glimpse.places[Int(owner)], ms: ms)
  var cost = mm_off_sheet(box)
  cost += cost_of_hiding_crown * box.way_off_circle(glimpse.crown, crown_radius).length()
  for i, planet in Planet.all {
    place = glimpse.places[i]
    cost += cost_of_hiding_planet * box.way_off_circle(place, planet.radius - margin).length()
    if planet != owner { cost += box.way_off(@tags[i].box_at(place, ms: ms)).length() }
  }

  for point in glimpse.arrows {
    cost += cost_of_hiding_arrow * box.way_off_circle(point, arrow_radius).length()
  }

  cost
}

fn mm_off_sheet(box: Rect) -> F64 {
  reach = max(box.middle.x.abs() + box.half.x, box.middle.y.abs() + box.half.y)
  max(reach - half_width, 0.0)
}

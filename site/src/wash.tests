// A wash has to cover just the paper that its line cuts off from the edge of the sheet. These tests
// find that paper by flooding a grid of spots, and share no code with the page.
import ./chronicle { Chronicle, Reign }
import ./geometry { Point }
import ./machine { Arm, Machine, Setting }
import ./orrery { Orrery }
import ./planets { Planet }
import ./plate { engraving }
import ./svg_text { points_in }

// This is positive on one side of the line from a to b, and negative on the other.
fn side(a: Vector, b: Vector, spot: Vector) -> F64 {
  (b.x - a.x) * (spot.y - a.y) - (b.y - a.y) * (spot.x - a.x)
}

fn turns_round(spot: Vector, shape: [Vector]) -> Int {
  var turns = 0
  for i, a in shape {
    b = shape[(i + 1) % shape.size]
    if a.y <= spot.y < b.y and side(a, b, spot) > 0.0 { turns += 1 }
    if b.y <= spot.y < a.y and side(a, b, spot) < 0.0 { turns -= 1 }
  }

  turns
}

// Which spots the saved file fills with the pen's color, by SVG's rules.
fn painted(reign: Reign, pen: Planet, spots: [Vector]) -> List<Bool> {
  file = engraving(reign).text()
  shapes = file.split('<')
    .list()
    .filter(tag => tag.contains("fill='{pen.color}'"))
    .filter_map(tag => points_in((try tag.cut_text("points='").1).cut('\'').0))
  is_even_odd = file.contains("evenodd")
  spots.map(spot => shapes.any(shape => {
    turns = turns_round(spot, shape)
    if is_even_odd { turns % 2 != 0 } else { turns != 0 }
  }))
}

const spots_across = 24

// They're in rows about the middle, and out of step with any whole numbers.
fn grid(spacing: F64) -> List<Vector> {
  List.filled_by(spots_across * spots_across, i => Vector {
    x: spacing * (F64(i % spots_across - spots_across / 2) + 0.37),
    y: spacing * (F64(i / spots_across - spots_across / 2) + 0.79),
  })
}

fn is_crossed(line: [Vector], from: Vector, to: Vector) -> Bool {
  any i in 1..line.size {
    (a, b) = (line[i - 1], line[i])
    side(from, to, a) * side(from, to, b) <= 0.0 and side(a, b, from) * side(a, b, to) < 0.0
  }
}

// Which spots can be reached from the grid's corner without crossing the line.
fn flood(line: [Vector], spots: [Vector]) -> List<Bool> {
  var is_reached = List.filled(spots.size, false), frontier: List<Int> = [0]
  is_reached[0] = true
  while frontier.pop() is some(at) {
    for next in [at - 1, at + 1, at - spots_across, at + spots_across] {
      if not (0 <= next < spots.size) or is_reached[next] { continue }
      if is_crossed(line, spots[at], spots[next]) { continue }
      is_reached[next] = true
      frontier.push(next)
    }
  }

  is_reached
}

type Square = Int where -2 <= it <= 2
type Laps = Int where 1 <= it <= 4

// Moss's pen goes from square to square as a king would, so it often meets or follows its own line.
fn reign_touring(stops: [(Int, Int)]) -> Reign {
  var reign = Chronicle().current, x = 0, y = 0
  reign.flower.draw_to(:moss, Point {})
  for stop in stops {
    while (x, y) != stop {
      (across, down) = ((stop.0 - x).clamp(-1, 1), (stop.1 - y).clamp(-1, 1))
      while (across, down) == ((stop.0 - x).clamp(-1, 1), (stop.1 - y).clamp(-1, 1)) {
        (x, y) = (x + across, y + down)
      }

      reign.flower.draw_to(:moss, Point.from_mm(40.0 * F64(x), 40.0 * F64(y)))
    }
  }

  reign
}

test "a closed line's wash is just what it encloses, however often and whichever way it's drawn" (
  stops: List<(Square, Square)>,
  laps: Laps,
  is_retraced: Bool,
) {
  lap = stops.map(stop => (Int(stop.0), Int(stop.1))) + [(0, 0)]
  var reign = reign_touring(List.filled(laps, lap).flat_map(again => again))
  line = points_in(reign.flower.trail(:moss).points)
  if is_retraced {
    for corner in line.reversed() {
      reign.flower.draw_to(:moss, Point.from_mm(corner.x, corner.y))
    }
  }

  spots = grid(10.0)
  expect painted(reign, :moss, spots) == flood(line, spots).map(is_reached => not is_reached)
}

test "an open line has no wash, whatever it encloses" (stops: List<(Square, Square)>) {
  reign = reign_touring(stops.map(stop => (Int(stop.0), Int(stop.1))) + [(1, 0)])
  expect not painted(reign, :moss, grid(10.0)).has(true)
}

// The file is drawn to a tenth of a millimeter, and its lines are several times as broad.
fn is_under_ink(spot: Vector, line: [Vector]) -> Bool {
  [Vector { x: 0.2 }, Vector { y: 0.2 }].any(
    way => is_crossed(line, spot.minus(way), spot.plus(way))
  )
}

// A real flower has inlets that are too narrow to flood, so not every spot can be judged.
test "on any machine, a wash covers all that its line goes round, and nothing outside" (
  settings: [Setting; 6],
  pen: Planet,
) {
  set_time_limit(2m)
  var machine = Machine()
  for i, setting in settings { machine.arms[i] = Arm(setting, percent_round: 17 * i) }
  var orrery = Orrery(machine), chronicle = Chronicle()
  chronicle.follow(edit orrery, 80_000)
  reign = chronicle.past[1]
  (line, spots) = (points_in(reign.flower.trail(pen).points), grid(47.1))
  is_outside = flood(line, spots)
  for i, is_painted in painted(reign, pen, spots) {
    if is_under_ink(spots[i], line) { continue }
    if is_outside[i] { expect not is_painted }
    if turns_round(spots[i], line) != 0 { expect is_painted }
  }
}

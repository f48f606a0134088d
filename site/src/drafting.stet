// The draftsman's instruments, which turn measurements in millimeters into SVG.
import ./geometry { Point, to_mm }
import ./vector { Vector }

pub fn coordinates(place: Point) -> Text { "{to_mm(place.x)} {to_mm(place.y)}" }

// A Vector may have any number of decimals, so it's cut down to tenths of a millimeter.
pub fn rounded_coordinates(spot: Vector) -> Text { "{spot.x.to_fixed(1)} {spot.y.to_fixed(1)}" }

pub fn moved_to(place: Point) -> Text { "translate({coordinates(place)})" }

pub fn moved_by(offset: Vector) -> Text { "translate({rounded_coordinates(offset)})" }

pub fn turned_by(degrees: F64) -> Text { "rotate({degrees.floor_mod(360.0).to_fixed(2)})" }

pub fn line_between(a: Point, b: Point) -> Text { "M{coordinates(a)} L{coordinates(b)}" }

// This runs hundreds of times a frame, so it doesn't go by way of a Vector.
pub fn polar(radius: F64, degrees: F64) -> Text {
  angle = degrees.to_radians()
  "{(radius * angle.cos()).to_fixed(1)} {(radius * angle.sin()).to_fixed(1)}"
}

// Repeats a piece of path at even steps round a circle, giving it each one's angle in degrees.
pub fn all_round(count: Size, piece: fn(F64) -> Text) -> Text {
  List.filled_by(count, i => piece(360.0 * F64(i) / F64(count))).join(" ")
}

pub fn ticks(count: Size, inner: F64, outer: F64) -> Text {
  all_round(count, angle => "M{polar(inner, angle)} L{polar(outer, angle)}")
}

// Pointed rays that stand side by side on a circle.
pub fn rays(count: Size, inner: F64, outer: F64) -> Text {
  half = 180.0 / F64(count)
  all_round(
    count,
    angle => "M{polar(inner, angle - half)} L{polar(outer, angle)} L{polar(inner, angle + half)}",
  )
}

expect ticks(2, 1.0, 2.0) == "M1.0 0.0 L2.0 0.0 M-1.0 0.0 L-2.0 0.0"
expect turned_by(-90.0) == "rotate(270.00)"

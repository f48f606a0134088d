// Helpers with which the tests read numbers back out of SVG. They share no code with the page's own
// writing or reading of it.
import ./vector { Vector }

// The numbers in a transform, a path, a viewBox or a list of points.
pub fn numbers_in(svg: Str) -> List<F64> {
  var spaced = "{svg}"
  for mark in ["(", ")", ",", "M", "L", "C"] { spaced = spaced.replace(mark, " ") }
  spaced.words().list().filter_map(word => word.to_float())
}

pub fn points_in(svg: Str) -> List<Vector> {
  numbers_in(svg).chunks(2).map(pair => Vector { x: pair[0], y: pair[1] })
}

// The candidates, in the order of the ballot paper. A radius is in millimeters on the sheet.
pub table Planet | title: Str | epithet: Str           | color: Literal | radius: F64 {
  cinder         | "Cinder"   | "a hot-headed pebble"  | "#ff9a7a"      | 12.0
  vesper         | "Vesper"   | "all cloud and charm"  | "#f7e08a"      | 15.0
  moss           | "Moss"     | "damp, but electable"  | "#8fe6a4"      | 15.0
  bombast        | "Bombast"  | "a giant, mostly gas"  | "#ffa3d4"      | 21.0
  duchess        | "Duchess"  | "born wearing rings"   | "#c0b0ff"      | 15.0
  rime           | "Rime"     | "a remote lump of ice" | "#8fefff"      | 13.0
}

pub const planet_count = 6

expect Planet.all.size == planet_count

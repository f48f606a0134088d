import ./flower { Flower }
import ./planets { Planet }
import ./wash

// A flower, with each pen's line in its planet's color. A finished one has washes under its lines.
pub view Petals(flower: Flower, is_washed: Bool = false, ...g) {
  <g fill="none" fill-opacity={wash.opacity} stroke-linejoin="round" ...>
    if is_washed {
      for pen in Planet.all {
        <polygon data-wash={pen.name} points={wash.outline(flower.trail(pen))} fill={pen.color}/>
      }
    }
    for pen in Planet.all {
      <polyline data-pen={pen.name} points={flower.trail(pen).points} stroke={pen.color}/>
    }
  </g>
}

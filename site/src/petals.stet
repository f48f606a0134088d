import ./flower { Flower }
import ./planets { Planet }

// A flower, with each pen's line in its planet's color.
pub view Petals(flower: Flower, ...g) {
  <g fill="none" stroke-linejoin="round" ...>
    for pen in Planet.all {
      <polyline data-pen={pen.name} points={flower.trail(pen).points} stroke={pen.color}/>
    }
  </g>
}

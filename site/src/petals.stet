import ./flower { Flower }
import ./planets { Planet }

// A flower, with each pen's line in its planet's color. A finished one gets a wash of it too.
pub view Petals(flower: Flower, is_washed: Bool = false, ...g) {
  <g fill-rule="evenodd" fill-opacity="0.1" stroke-linejoin="round" ...>
    for pen in Planet.all {
      <polyline
        data-pen={pen.name}
        points={flower.trail(pen).points}
        stroke={pen.color}
        fill={if is_washed and flower.trail(pen).is_closed() { pen.color } else { "none" }}
      />
    }
  </g>
}

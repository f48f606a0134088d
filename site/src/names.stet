// A planet's name and the line that leads to it, both drawn about the planet's middle.
import ./boxes { Vector }
import ./planets { Planet }
import ./tags { Tags }

pub view Name(planet: Planet, tags: Tags) {
  middle = tags.name(planet).middle

  <text
    font-size={tags.font_size}
    fill={planet.color}
    transform="translate({middle.x.to_fixed(1)} {middle.y.to_fixed(1)})"
  >
    {planet.title}
  </text>
}

pub view Leader(planet: Planet, tags: Tags) {
  end = tags.name(planet).nearest_to(Vector {})
  rim = Vector {}.toward(end, planet.radius)

  <path
    class="leader"
    stroke={planet.color}
    d="M{rim.x.to_fixed(1)} {rim.y.to_fixed(1)} L{end.x.to_fixed(1)} {end.y.to_fixed(1)}"
  />
}

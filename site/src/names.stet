// The planets' names, and the leaders that say whose each one is.
import ./boxes { Rect }
import ./drafting { moved_by, moved_to, rounded_coordinates }
import ./geometry { Point }
import ./planets { Planet }
import ./tags { Tags }
import ./vector { Vector }

// This has to be less than the margin that the tags keep round each name.
const padding = Vector { x: 3.0, y: 0.5 }

// It's drawn about the planet's middle.
pub view Name(planet: Planet, tags: Tags) {
  <text
    font-size={tags.font_size}
    fill={planet.color}
    transform={moved_by(tags.name(planet).middle)}
  >
    {planet.title}
  </text>
}

// A pen's line is thin, even and colored. So a leader is a white pointer, which tapers from a frame
// round the name to the planet's rim, and grows with the lettering. The frames go on top, so that
// no leader crosses a name.
pub view Leaders(places: [Point], tags: Tags) {
  <g class="leaders" font-size={tags.font_size}>
    for planet in Planet.all {
      <path
        class="leader"
        data-planet={planet.name}
        transform={moved_to(places[Int(planet)])}
        d={pointer(planet, tags)}
      />
    }
    for planet in Planet.all {
      name = tags.name(planet)
      half = name.half.plus(padding)
      <g data-frame={planet.name} transform={moved_to(places[Int(planet)])}>
        <rect
          transform={moved_by(name.middle.minus(half))}
          width={2.0 * half.x}
          height={2.0 * half.y}
        />
      </g>
    }
  </g>
}

// The broad end is tucked under the frame, and the tip is blunt enough to be seen.
fn pointer(planet: Planet, tags: Tags) -> Text {
  (name, reach) = (tags.name(planet), 2.5 + 0.16 * tags.font_size)
  base = Rect { ..name, half: name.half.minus(Vector { x: reach, y: reach }) }.nearest_to(Vector {})
  tip = Vector {}.toward(base, planet.radius - 1.0)
  broad = Vector {}.toward(Vector { x: -base.y, y: base.x }, reach)
  narrow = broad.times(0.3)
  corners = [tip.plus(narrow), base.plus(broad), base.minus(broad), tip.minus(narrow)]
  "M{corners.map(rounded_coordinates).join(" L")} Z"
}

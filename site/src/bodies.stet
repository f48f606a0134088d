// Portraits of the planets and the old Sun, each drawn about the origin.
import ./drafting { rays, ticks }
import ./geometry { crown_radius }
import ./planets { Planet }

table markings(planet: Planet) -> Str {
  :cinder  => "M-9 -5 l5 2 l3 -5 M-4 -3 l1 6 l-4 4 M-3 3 l7 1 l3 -6 l4 -1 M4 4 l1 6"
  :vesper  => "M-12 -6 q4 -4 9 -1 t12 -3 M-14 1 q6 -4 13 0 t15 -2 M-10 8 q5 -3 10 0 t11 -1"
  :moss    => "M-11 -9 q9 -2 8 4 t-4 6 t-1 10 M12 -7 q-8 -1 -7 4 t2 6 t-3 10"
  :bombast => "M-16 -13 h32 M-20 -6 h40 M-21 1 h42 M-19 8 h18 M-14 15 h28 M3 8 a5 3 0 1 0 0 -0.1"
  :duchess => "M-14 -1 C-44 17 -9 15 3 8 S42 -19 11 -10 M-9 -7 q6 -5 13 -5"
  :rime    => "M-13 -2 l7 -9 l11 -1 l8 10 l-4 11 l-13 3 Z M-6 -11 l4 10 l15 -1 M-2 -1 l-2 13"
}

pub view Body(planet: Planet) {
  <g class="body" style.color={planet.color}>
    if planet != :rime { <circle r={planet.radius}/> }
    <path class.solid={planet == :rime} d={markings(planet)}/>
  </g>
}

// A planet's portrait, for use among words.
pub view Badge(planet: Planet) {
  live half = planet.radius + 7.0

  <svg class="portrait" viewBox="{-@half} {-@half} {2.0 * @half} {2.0 * @half}" aria-hidden="true">
    <Body planet={planet}/>
  </svg>
}

pub view Crown() {
  <g class="crown">
    <circle class="guide" r={crown_radius}/>
    <path class="guide" d={ticks(4, crown_radius, 92.0)}/>
    <path class="beams" d={ticks(12, 31.0, 54.0)} transform="rotate(15)"/>
    <path class="rays" d={rays(12, 31.0, crown_radius)}/>
    <path class="beams" d={ticks(12, 31.0, crown_radius)}/>
    <circle class="band" r="31"/>
    <circle r="26"/>
  </g>
}

// Once it has retired, the Sun sleeps on its axle.
pub view OldSun(is_retired: Bool) {
  <g class="body sun" class.retired={is_retired}>
    <circle r="20"/>
    <path d="M-13 -4 q4 5 9 0 M4 -4 q5 5 9 0 M-5 9 q5 3 10 0"/>
    if is_retired { <path d="M21 -26 h7 l-7 8 h7 M32 -42 h10 l-10 11 h10"/> }
  </g>
}

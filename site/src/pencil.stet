// A rehearsal's scene, sketched over the real machine.
import ./ballots { Ballots }
import ./bodies { Body }
import ./drafting { moved_to }
import ./planets { Planet }
import ./rehearsal { Scene }

pub view Sketch(scene: Scene) {
  <g class="sketch">
    <Ballots poll={scene.poll} places={scene.places}/>
    for planet in Planet.all {
      <g class="pencil" data-planet={planet.name} transform={moved_to(scene.places[Int(planet)])}>
        <Body planet={planet}/>
        <text y={planet.radius + 19.0} fill={planet.color}>{planet.title}</text>
      </g>
    }
  </g>
}

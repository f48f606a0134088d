// A rehearsal's scene, sketched over the real machine.
import ./ballots { Ballots, points_along_arrows }
import ./bodies { Body }
import ./drafting { moved_to }
import ./names { Leaders, Name }
import ./planets { Planet }
import ./rehearsal { Scene }
import ./session
import ./tagging
import ./tags { Tags }

pub view Sketch(scene: Scene) {
  // A pencil planet carries no gauges, so its name needs no headroom.
  var tags = Tags(tagging.tags.font_size)

  task place_names {
    restart on scene

    arrows = points_along_arrows(scene.poll, scene.places)
    @tags.settle(scene.places, session.orrery.ruler, arrows: arrows)
  }

  <g class="sketch">
    <Ballots poll={scene.poll} places={scene.places}/>
    <Leaders places={scene.places} tags={@tags}/>
    for planet in Planet.all {
      <g class="pencil" data-planet={planet.name} transform={moved_to(scene.places[Int(planet)])}>
        <Body planet={planet}/>
        <Name planet={planet} tags={@tags}/>
      </g>
    }
  </g>
}

// The frame, the wheels and the arms, all drawn about the old axle.
import ./drafting { polar, ticks, turned_by }
import ./gearing
import ./geometry { to_mm }
import ./machine { longest_arm, to_degrees }
import ./planets { Planet }
import ./session

const frame_radius = F64(longest_arm) + 22.0

pub view Apparatus() {
  <g class="frame">
    <circle r={frame_radius}/>
    <circle r={frame_radius + 12.0}/>
    <path d={ticks(72, frame_radius, frame_radius + 6.0)}/>
    <path class="struts" d={ticks(6, 40.0, frame_radius + 34.0)}/>
  </g>
  for planet in Planet.all { <Train planet={planet}/> }
  <circle class="course" r={session.setting.length} stroke={session.chosen.color}/>
  for planet in Planet.all { <Arm planet={planet}/> }
}

view Train(planet: Planet) {
  live bearing = 60.0 * F64(Int(planet)) - 90.0
  live arm = session.orrery.race.machine.arm(planet)

  <g
    class="train"
    class.chosen={planet == session.chosen}
    data-planet={planet.name}
    style.color={planet.color}
    transform={turned_by(@bearing)}
  >
    for i, wheel in gearing.train(@arm.setting.gear, @arm.degrees() - @bearing) key i {
      <g transform="translate({wheel.offset} 0) {turned_by(wheel.degrees)}">
        <Cog teeth={wheel.teeth}/>
      </g>
    }
  </g>
}

pub view Cog(teeth: Int) {
  <path d={gearing.outline(teeth)} fill-rule="evenodd" data-teeth={teeth}/>
  <circle r="4"/>
}

// An arm is a sleeve with a counterweight, and a rod that slides out of it.
view Arm(planet: Planet) {
  live arm = session.orrery.race.machine.arm(planet)
  live length = to_mm(@arm.extent)
  live goal = F64(@arm.setting.length)
  live swing = to_degrees(@arm.owed)

  <g
    class="arm"
    class.chosen={planet == session.chosen}
    data-planet={planet.name}
    style.color={planet.color}
    transform={turned_by(@arm.degrees())}
  >
    <rect class="rod" y="-1.5" width={@length} height="3"/>
    <rect x="-42" y="-4" width={42.0 + @length * 0.55} height="8"/>
    <rect x={@length * 0.55} y="-6.5" width="6" height="13"/>
    <circle cx="-46" r="7"/>
    if @arm.owed != 0 {
      sweep = if @arm.owed > 0 { 1 } else { 0 }
      <path class="swing" d="M{@goal} 0 A{@goal} {@goal} 0 0 {sweep} {polar(@goal, @swing)}"/>
    }
    if @length != @goal or @arm.owed != 0 {
      <path class="course" d="M{@length} 0 H{@goal}"/>
      <circle class="destination" cx={@goal} r={planet.radius} transform={turned_by(@swing)}/>
    }
  </g>
}

// The controls with which the race is rigged, and the forecast that shows whether it's working.
import icons { Icon }
import widgets/tabs
import ./apparatus { Cog }
import ./bodies { Badge }
import ./fixing { FixerButton }
import ./gearing { teeth_of }
import ./machine { Gear, Nudge, gears, longest_arm, notch_mm, shortest_arm }
import ./planets { Planet }
import ./rigging
import ./session
import ./verdict { margin }

pub view Gearbox() {
  <section class="gearbox">
    <h2>"Rig the race " <small>"{session.chosen.title}, {session.chosen.epithet}"</small></h2>
    <tabs.Tabs
      id="arms"
      aria-label="Planet to tinker with"
      items={Planet.all}
      selected={session.chosen}
      on.select={session.choose(value)}
    >
      view label(planet) { <Badge planet={planet}/> {planet.title} }
    </tabs.Tabs>
    <tabs.Panel id="arms">
      <div class="controls" key={session.chosen} style.color={session.chosen.color}>
        <Nudgers/>
        <GearTray/>
        <ArmSlider/>
        <Reverser/>
      </div>
    </tabs.Panel>
    <Forecast/>
    <FixerButton/>
  </section>
}

// These come first, so that a phone has room for them on one screen with the sheet and the
// forecast.
view Nudgers() {
  <div class="nudgers">
    for nudge in Nudge.all {
      <button on.click={rigging.nudge(nudge)}>
        <Icon name={if nudge == :clockwise { icons.redo } else { icons.undo }}/>
        "Nudge {nudge.name}"
      </button>
    }
  </div>
}

view GearTray() {
  <div role="group" aria-label="Gear">
    <p class="legend"><span class="lettering">"Gear"</span> "More teeth, faster orbit"</p>
    <div class="tray">
      for gear in gears { <SpareGear gear={gear}/> }
    </div>
  </div>
}

view SpareGear(gear: Gear) {
  live teeth = teeth_of(gear)

  // The small gears are enlarged a little, or their teeth couldn't be seen.
  live half = gearing.pitch_radius(@teeth) * 0.72 + 34.0

  <button
    aria-label="{@teeth} teeth"
    aria-pressed={session.setting.gear == gear}
    on.click={rigging.swap_gear(gear)}
  >
    <svg
      viewBox="{-@half} {-@half} {2.0 * @half} {2.0 * @half}"
      stroke-width={@half / 20.0}
      aria-hidden="true"
    >
      <Cog teeth={@teeth}/>
    </svg>
    {@teeth}
  </button>
}

view ArmSlider() {
  <div class="line">
    <label class="lettering" for="arm-length">"Arm"</label>
    <input
      id="arm-length"
      type="range"
      min={shortest_arm}
      max={longest_arm}
      step={notch_mm}
      value={session.setting.length}
      on.input={rigging.stretch_arm(value)}
    />
    <span class="value" id="length">"{session.setting.length} mm"</span>
  </div>
}

view Reverser() {
  live is_reversed = session.setting.is_reversed

  <div class="line">
    <span class="lettering">"Wheel"</span>
    <span class="value" id="direction">
      <Icon name={if @is_reversed { icons.rotate_ccw } else { icons.rotate_cw }}/>
      if @is_reversed { "Counterclockwise" } else { "Clockwise" }
    </span>
    <button on.click={rigging.reverse_wheel()}>"Reverse"</button>
  </div>
}

view Forecast() {
  live winner = session.forecast.winner()
  live votes = session.forecast.votes_for(session.chosen)

  <div class="forecast" class.won={@winner == session.chosen} aria-live="polite">
    <Badge planet={@winner}/>
    <div>
      <h3 class="lettering">"Forecast, if left alone"</h3>
      <p><b style.color={@winner.color}>{@winner.title}</b> " wins {margin(session.forecast)}."</p>
      <p class="muted">
        if @winner == session.chosen {
          "Now hands off until the bell."
        } else {
          "{session.chosen.title} gets {@votes.with_noun("vote", "votes")}. Can you fix that?"
        }
      </p>
    </div>
  </div>
}

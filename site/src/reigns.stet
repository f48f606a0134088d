// The margin of the sheet, which names the ruler and keeps every earlier reign's flower.
import icons { Icon }
import widgets/dialog
import ./bodies { Badge }
import ./chronicle { Reign }
import ./count { Count, CountButton }
import ./election { Poll }
import ./petals { Petals }
import ./planets { Planet, planet_count }
import ./plate
import ./session

pub view Reigns() {
  var opened: Frozen<Reign>? = none

  // This is a copy, so an open count stays with its reign through a bell.
  var open_count: Poll? = none

  <section class="reigns">
    <Proclamation on.count={@open_count = value}/>
    <Honors/>
    <h2>"Flowers of past reigns"</h2>
    if session.past.is_empty() {
      <p class="vacant">"Each reign will leave its flower here when the bell strikes."</p>
    }
    <ul class="gallery">
      for reign in session.past.reversed() key reign.number {
        <li>
          <button
            class="plain"
            aria-label="Enlarge {reign.figure_title()}"
            on.click={@opened = reign}
          >
            <Pressing reign={reign}/>
          </button>
          <Caption reign={reign}/>
        </li>
      }
    </ul>
    if @opened is some(reign) {
      <Enlargement reign={reign} on.count={@open_count = value} on.close={@opened = none}/>
    }
    if @open_count is some(poll) { <Count poll={poll} on.close={@open_count = none}/> }
  </section>
}

view Proclamation(on.count: Poll) {
  <div class="proclamation" aria-live="polite">
    <h2>"Now in office"</h2>
    <p class="ruler">{session.chronicle.current.ruler_name()}</p>
    <p><q>{session.chronicle.current.promise}</q></p>
    <p class="muted">"{session.chronicle.current.mandate}."</p>
    if session.chronicle.current.count is some(poll) { <CountButton on.click={on.count(poll)}/> }
  </div>
}

view Honors() {
  live crowned = Planet.all.filter(planet => session.chronicle.terms_won(planet) > 0)

  <div class="honors">
    <h2>
      if @crowned.size == planet_count { "Maker of suns!" } else { "Crown all six" }
      <small>"{@crowned.size} of {planet_count}"</small>
    </h2>
    <div class="medals">
      for planet in Planet.all {
        label = "{planet.title} has {if @crowned.has(planet) { "ruled" } else { "yet to rule" }}"
        <span class.crowned={@crowned.has(planet)} role="img" aria-label={label} data-tip={label}>
          <Badge planet={planet}/>
        </span>
      }
    </div>
  </div>
}

// A finished flower, scaled to fill its frame.
view Pressing(reign: Reign) {
  live half = reign.flower.radius_mm + 8.0

  <svg
    class="pressing"
    viewBox="{-@half} {-@half} {2.0 * @half} {2.0 * @half}"
    role="img"
    aria-label="The flower of {reign.ruler_name()}"
  >
    <Petals flower={reign.flower} is_washed={true}/>
    <circle r={@half / 40.0} fill={reign.color()}/>
  </svg>
}

view Caption(reign: Reign) {
  <h3 class="lettering" style.color={reign.color()}>{reign.figure_title()}</h3>
  <q>{reign.promise}</q>
}

view Enlargement(reign: Reign, on.count: Poll, on.close) {
  <dialog.Dialog class="plate" aria-label={reign.figure_title()} on.close={on.close()}>
    <div>
      <Pressing reign={reign}/>
      <Caption reign={reign}/>
      <p class="muted">"{reign.mandate}."</p>
    </div>
    <footer>
      if reign.count is some(poll) { <CountButton on.click={on.count(poll)}/> }
      <button on.click={plate.download(reign)}><Icon name={icons.download}/> "Save as SVG"</button>
      <button autofocus on.click={on.close()}>"Close"</button>
    </footer>
  </dialog.Dialog>
}

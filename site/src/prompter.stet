// The controls of a rehearsal, and what it says of the chosen planet's voters.
import icons { Icon }
import ./election { Need }
import ./goodwill { reach_mm }
import ./planets { Planet }
import ./rehearsal { passes }
import ./session

pub fn toggle() {
  if session.is_rehearsing { close() } else { session.open_rehearsal() }
}

pub fn close() {
  // The slider is about to go, and the keyboard would lose its place.
  if not Window.find("#cue:focus", "id").is_empty() { Window.focus("rehearse") }
  session.close_rehearsal()
}

pub view RehearseButton(...button) {
  <button id="rehearse" aria-pressed={session.is_rehearsing} on.click={toggle()} ...>
    <Icon name={icons.pencil}/> "Rehearse"
  </button>
}

pub view Prompter() {
  cue = session.cue else return
  moment = session.scenes[cue].moment()

  <section class="prompter">
    <div class="slider">
      <h2>"Rehearsal " <small>{moment}</small></h2>
      <input
        id="cue"
        type="range"
        aria-label="Moment to rehearse"
        aria-valuetext={moment}
        autofocus
        min="0"
        max={session.scenes.size - 1}
        value={cue}
        on.input={session.slide_to(value)}
      />
    </div>
    <p class="ends">
      <span class="lettering">"Now"</span>
      "Bars: {session.chosen.title} within {reach_mm} mm"
      <span class="lettering">"Bell"</span>
    </p>
    <ul aria-label="{session.chosen.title}'s voters">
      for voter in Planet.all.filter(planet => planet != session.chosen) {
        <li data-lane={voter.name} style.color={voter.color}>
          <p>
            <b>{voter.title}</b>
            <span class="need">
              {advice(session.chosen, session.scenes[cue].poll.need(voter, session.chosen))}
            </span>
          </p>
          <Lane voter={voter}/>
        </li>
      }
    </ul>
  </section>
}

fn advice(candidate: Planet, need: Need) -> Text {
  match need {
    :nothing => "{candidate.title} has its vote"
    :points(gain) => "{candidate.title} needs {gain} more"
    :out_of_reach => "Even 100 wouldn't do"
  }
}

// One unit across is one step of the slider.
view Lane(voter: Planet) {
  live found = passes(session.scenes, session.chosen, voter)
  live spans = @found.map(
    pass => "{session.scenes[pass.first].moment()} to {session.scenes[pass.last].moment()}"
  )

  <svg
    viewBox="0 0 {session.scenes.size - 1} 1"
    preserveAspectRatio="none"
    role="img"
    aria-label={if @spans.is_empty() { "No passes" } else { "Passes: {@spans.join(", ")}" }}
  >
    for pass in @found key pass.first {
      <rect x={F64(pass.first) - 0.5} width={pass.last - pass.first + 1} height="1"/>
    }
  </svg>
}

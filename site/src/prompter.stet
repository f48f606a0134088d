// The controls of a rehearsal.
import icons { Icon }
import ./session

pub fn toggle() {
  if session.is_rehearsing { close() } else { session.open_rehearsal() }
}

pub fn close() {
  // The slider is about to go, and the keyboard would lose its place.
  if not Window.find("#cue:focus", "id").is_empty() { Window.focus("rehearse") }
  session.close_rehearsal()
}

pub view RehearseButton(...button) {
  <button id="rehearse" aria-pressed={session.is_rehearsing} on.click={toggle()} ...>
    <Icon name={icons.pencil}/> "Rehearse"
  </button>
}

pub view Prompter() {
  cue = session.cue else return
  moment = session.scenes[cue].moment()

  <section class="prompter">
    <div class="slider">
      <h2>"Rehearsal " <small>{moment}</small></h2>
      <input
        id="cue"
        type="range"
        aria-label="Moment to rehearse"
        aria-valuetext={moment}
        autofocus
        min="0"
        max={session.scenes.size - 1}
        value={cue}
        on.input={session.slide_to(value)}
      />
    </div>
    <p class="ends lettering"><span>"Now"</span> <span>"Bell"</span></p>
  </section>
}

// The corner of the blueprint, with the draftsman's notes and the rules in full.
import icons { Icon }
import widgets/dialog
import widgets/shortcuts
import ./chime
import ./goodwill { reach_mm }
import ./keys
import ./race { term_ms }
import ./rigging

pub view TitleBlock() {
  var shows_rules = false

  <section class="title-block">
    <h2>"Notes " <small>"Drawing no. 1543. Not to scale."</small></h2>
    <ol class="muted">
      <li>"Gauges fill when planets pass within {reach_mm} mm."</li>
      <li>"They leak, so sweep past just before the bell."</li>
      <li>"Drag a planet on the sheet to stretch its arm."</li>
    </ol>
    <div class="tools">
      <button on.click={@shows_rules = true}><Icon name={icons.scroll_text}/> "Rules"</button>
      <button aria-pressed={chime.is_on} on.click={chime.toggle()}>
        <Icon name={if chime.is_on { icons.bell_ring } else { icons.bell_off }}/> "Sound"
      </button>
      <button data-tip="Put back the maker's gears, arms and wheels" on.click={rigging.unrig()}>
        <Icon name={icons.undo_2}/> "Unrig"
      </button>
    </div>
  </section>
  if @shows_rules { <Rules on.close={@shows_rules = false}/> }
}

view Rules(on.close) {
  <dialog.Dialog class="rules" aria-label="The electoral law" on.close={on.close()}>
    <h2 tabindex="-1" autofocus>"The electoral law"</h2>
    <ol>
      <li>
        "Each planet carries a gauge for each of the others. It fills while the two are within {reach_mm} mm, faster the closer they come, and leaks while they're apart."
      </li>
      <li>
        "The bell strikes every {term_ms / 1000} seconds. Each planet votes for its fullest gauge, and abstains if they're all empty. Nobody votes for itself."
      </li>
      <li>
        "The most votes wins. A tie goes to the most goodwill in all, which is the board's last row. Any other tie goes to whoever is further right on the board."
      </li>
      <li>
        "The gauges are emptied, and the winner is pinned to the middle. That changes the point of view, and nothing else."
      </li>
      <li>"Tampering with the machine is strictly encouraged."</li>
    </ol>
    <shortcuts.Sheet commands={keys.commands}/>
    <footer><button on.click={on.close()}>"Close"</button></footer>
  </dialog.Dialog>
}

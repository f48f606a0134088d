// The record of the election that began a reign.
import icons { Icon }
import widgets/dialog
import ./election { Poll }
import ./hustings { Board }
import ./planets { Planet }
import ./verdict

pub view CountButton(...button) {<button ...><Icon name={icons.vote}/> "See the count"</button>}

pub view Count(poll: Poll, on.close) {
  live title = "{poll.winner().title}'s count"

  <dialog.Dialog class="count" aria-label={@title} on.close={on.close()}>
    <h2 tabindex="-1" autofocus>{@title}</h2>
    <p class="verdict">{verdict.sentence(poll)}</p>
    <Board poll={poll} label="The deciding board"/>
    <ul>
      for voter in Planet.all {
        <li>
          <b style.color={voter.color}>{voter.title}</b>
          if poll.vote(voter) is some(choice) {
            " backed " <b style.color={choice.color}>{choice.title}</b>
          } else {
            " abstained"
          }
        </li>
      }
    </ul>
    <footer><button on.click={on.close()}>"Close"</button></footer>
  </dialog.Dialog>
}

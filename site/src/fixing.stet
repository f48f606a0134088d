// Calling the fixer from the page, and what it says when it's done. fixer.stet has its search.
import icons { Icon }
import widgets/toasts
import ./dragging
import ./fixer { Search, Tweak }
import ./planets { Planet }
import ./session

pub view FixerButton() {
  <button on.click={call_fixer()}>
    <Icon name={icons.wrench}/>
    if call_fixer.running {
      "The fixer has stopped the clock…"
    } else {
      "Call the fixer for {session.chosen.title}"
    }
  </button>
}

// A plan only suits the moment that it was made for. So the clock stops during the search, and the
// search is dropped if anyone else tinkers.
pub action call_fixer() {
  skip if running

  var search = Search(session.orrery.race, session.chosen)
  while session.orrery.race == search.untouched {
    match search.work() {
      :searching => await sleep(1ms)
      :found => {
        dragging.keep()
        return report(search.favorite, session.carry_out(search))
      }
      :gave_up =>
        return toasts.show("The fixer can't find a way in time. Ask again after the bell.")
    }
  }
}

fn report(favorite: Planet, plan: [Tweak]) {
  if plan.is_empty() {
    toasts.show("{favorite.title} is going to win already. The fixer keeps the fee.")
  } else {
    changes = plan.map(tweak => tweak.sentence()).join(" ")
    toasts.show("Nobody saw a thing. {changes}", duration: 8s)
  }
}

// What settled an election, and how to say so.
import ./election { Poll }
import ./planets { Planet }
import ./wording { listed }

type Decider = votes | goodwill | ballot_order

fn decider(poll: Poll) -> Decider {
  claim (result == :votes) == every rival: Planet {
    rival == poll.winner() or poll.votes_for(rival) < poll.votes_for(poll.winner())
  }

  claim (result == :ballot_order) == any rival: Planet {
    rival != poll.winner() and not poll.is_ahead(poll.winner(), rival)
  }

  tied = tied_on_votes(poll)
  if tied.is_empty() { return :votes }
  if tied.any(rival => is_level_on_goodwill(poll, rival)) { :ballot_order } else { :goodwill }
}

// The losers who had as many votes as the winner.
fn tied_on_votes(poll: Poll) -> List<Planet> {
  winner = poll.winner()
  Planet.all.filter(rival => rival != winner and poll.votes_for(rival) == poll.votes_for(winner))
}

fn is_level_on_goodwill(poll: Poll, rival: Planet) -> Bool {
  poll.goodwill_toward(rival) == poll.goodwill_toward(poll.winner())
}

// How the winner wins, as in "with 3 votes".
pub fn margin(poll: Poll) -> Text {
  votes = poll.votes_for(poll.winner())
  if votes == 0 { return "by default, with no votes cast" }
  aside = if decider(poll) == :votes { "" } else { ", on a tie-break" }
  "with {votes.with_noun("vote", "votes")}{aside}"
}

pub fn sentence(poll: Poll) -> Text {
  winner = poll.winner()
  votes = poll.votes_for(winner).with_noun("vote", "votes")
  goodwill = poll.goodwill_toward(winner)
  tied = tied_on_votes(poll)
  match decider(poll) {
    :votes => {
      backers = Planet.all.filter(voter => poll.vote(voter) == some(winner))
      "{winner.title} won on votes, with {listed(backers.map(voter => "{voter.title}'s"))}."
    }
    :goodwill => {
      sums = listed(tied.map(rival => "{poll.goodwill_toward(rival)}"))
      "{winner.title} tied with {names(tied)} on {votes} and won on goodwill, {goodwill} to {sums}."
    }
    :ballot_order => {
      level = tied.filter(rival => is_level_on_goodwill(poll, rival))
      behind = tied.filter(rival => not level.has(rival))
      rank = if level.size == 1 { "later" } else { "latest" }
      aside = if behind.is_empty() {
        ""
      } else {
        " {names(behind)} also had {votes}, but less goodwill."
      }

      "{names(level + [winner])} were level on {votes} and {goodwill} goodwill, "
        + "so {winner.title} won as the {rank} on the ballot.{aside}"
    }
  }
}

fn names(planets: [Planet]) -> Text { listed(planets.map(planet => "{planet.title}")) }

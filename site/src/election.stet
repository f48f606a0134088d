// The vote. It's given only the readings that the page shows, so nothing hidden can sway it.
import ./planets { Planet, planet_count }

pub type Reading = Int where 0 <= it <= 100

// What the gauges show, with a row for each voter and a column for each candidate.
pub data Poll { readings: [[Reading; planet_count]; planet_count] }

pub fn Poll.reading(self, voter: Planet, candidate: Planet) -> Reading {
  @readings[Int(voter)][Int(candidate)]
}

// A voter backs its fullest gauge, or the later on the ballot of two that are level. If they're all
// empty, it abstains.
pub fn Poll.vote(self, voter: Planet) -> Planet? {
  claim result != some(voter)
  claim (result is none) == (every other: Planet { other == voter or @reading(voter, other) == 0 })
  claim if result is some(choice) {
    every other: Planet {
      other == voter
        or @reading(voter, other) < @reading(voter, choice)
        or (@reading(voter, other) == @reading(voter, choice) and Int(other) <= Int(choice))
    }
  }

  var choice: Planet? = none, fullest = 1
  for candidate in Planet.all {
    if candidate != voter and @reading(voter, candidate) >= fullest {
      choice = candidate
      fullest = @reading(voter, candidate)
    }
  }

  choice
}

// The voter has some goodwill toward this candidate, more than toward anyone later on the ballot,
// and no less than toward anyone earlier. This is apart from `vote`, so that it can check the
// count.
spec fn Poll.backs(self, voter: Int, candidate: Int) -> Bool {
  require 0 <= voter < planet_count and 0 <= candidate < planet_count

  row = @readings[voter]
  voter != candidate
    and row[candidate] > 0
    and (every earlier in 0..candidate { earlier == voter or row[earlier] <= row[candidate] })
    and (every later in candidate + 1..planet_count {
      later == voter or row[later] < row[candidate]
    })
}

// What it would take for a candidate to get a voter's vote.
pub type Need = nothing | points(Int) | out_of_reach

// The vote would go to the candidate if that one gauge had this reading.
spec fn Poll.would_back(self, voter: Planet, candidate: Planet, reading: Reading) -> Bool {
  var changed = self
  changed.readings[Int(voter)][Int(candidate)] = reading
  changed.vote(voter) == some(candidate)
}

pub fn Poll.need(self, voter: Planet, candidate: Planet) -> Need {
  require voter != candidate
  claim (result == :nothing) == (@vote(voter) == some(candidate))
  claim (result == :out_of_reach) == not @would_back(voter, candidate, 100)

  // That many points are enough, and fewer aren't.
  claim if result is :points(gain) {
    every reading: Reading {
      @would_back(voter, candidate, reading) == (reading >= @reading(voter, candidate) + gain)
    }
  }

  choice = @vote(voter) else return :points(1)
  if choice == candidate { return :nothing }
  target = @reading(voter, choice) + if Int(candidate) > Int(choice) { 0 } else { 1 }
  if target > 100 { :out_of_reach } else { :points(target - @reading(voter, candidate)) }
}

pub fn Poll.votes_for(self, candidate: Planet) -> Int {
  claim result == [0, 1, 2, 3, 4, 5].count(voter => @backs(voter, Int(candidate)))

  // Nobody's own vote is among them.
  claim 0 <= result < planet_count

  Planet.all.count(voter => @vote(voter) == some(candidate))
}

// No vote is lost, and none is counted twice.
pub proof fn each_vote_counts_once(poll: Poll) {
  claim Planet.all.sum(candidate => poll.votes_for(candidate))
    == Planet.all.count(voter => poll.vote(voter) is not none)
}

pub fn Poll.goodwill_toward(self, candidate: Planet) -> Int {
  // It's the candidate's column, which is what the others feel, and not its own row.
  claim result == @readings.sum(row => Int(row[Int(candidate)]))

  Planet.all.sum(voter => Int(@reading(voter, candidate)))
}

// Votes come first, and a tie goes to whoever has more goodwill in all.
pub fn Poll.is_ahead(self, candidate: Planet, rival: Planet) -> Bool {
  lead = @votes_for(candidate) - @votes_for(rival)
  lead > 0 or (lead == 0 and @goodwill_toward(candidate) > @goodwill_toward(rival))
}

// A dead heat goes to whoever is later on the ballot.
pub fn Poll.winner(self) -> Planet {
  claim every rival: Planet { @votes_for(rival) <= @votes_for(result) }
  claim every rival: Planet { not @is_ahead(rival, result) }
  claim every rival: Planet { Int(rival) <= Int(result) or @is_ahead(result, rival) }

  // The tie-breaks again, in words that a slip in `is_ahead` can't change.
  claim every rival: Planet {
    if @votes_for(rival) == @votes_for(result) {
      @goodwill_toward(rival) < @goodwill_toward(result)
        or (@goodwill_toward(rival) == @goodwill_toward(result) and Int(rival) <= Int(result))
    }
  }

  var leader = Planet.cinder
  for candidate in Planet.all {
    if not @is_ahead(leader, candidate) { leader = candidate }
  }

  leader
}

// Each entry is a voter, a candidate, and what the voter's gauge for that candidate reads.
pub fn poll_of(entries: [(Planet, Planet, Reading)]) -> Poll {
  var poll = Poll { readings: [[0; planet_count]; planet_count] }
  for (voter, candidate, reading) in entries { poll.readings[Int(voter)][Int(candidate)] = reading }
  poll
}

test "a voter backs its fullest gauge, and abstains if they're all empty" {
  poll = poll_of([(:moss, :cinder, 41), (:moss, :rime, 40), (:rime, :vesper, 1)])
  expect poll.vote(:moss) == some(Planet.cinder)
  expect poll.vote(:rime) == some(Planet.vesper)
  expect poll.vote(:cinder) is none
}

test "two lukewarm votes beat one ardent one" {
  poll = poll_of([(:moss, :vesper, 2), (:cinder, :vesper, 3), (:duchess, :rime, 100)])
  expect poll.votes_for(:vesper) == 2 and poll.goodwill_toward(:vesper) == 5
  expect poll.winner() == :vesper
}

test "a tie goes to the most goodwill, counting that of planets who voted otherwise" {
  poll = poll_of([(:moss, :cinder, 30), (:duchess, :rime, 40), (:duchess, :cinder, 11)])
  expect poll.winner() == :cinder
}

test "a dead heat goes to whoever is later on the ballot" {
  expect poll_of([(:moss, :cinder, 30), (:cinder, :moss, 30)]).winner() == :moss
  expect poll_of([]).winner() == :rime
}

test "a candidate has to match one that's earlier on the ballot, and beat one that's later" {
  poll = poll_of([
    (:cinder, :vesper, 40), (:cinder, :moss, 43), (:cinder, :bombast, 43), (:cinder, :duchess, 40),
  ])
  expect Planet.all[1..].map(candidate => poll.need(:cinder, candidate))
    == [:points(4), :points(1), :nothing, :points(3), :points(43)]
}

test "one point wins over an abstainer, and a full gauge can only be matched" {
  poll = poll_of([(:cinder, :moss, 100), (:rime, :moss, 99)])
  expect poll.need(:moss, :cinder) == :points(1)
  expect poll.need(:cinder, :vesper) == :out_of_reach
  expect poll.need(:cinder, :rime) == :points(100) and poll.need(:rime, :vesper) == :points(100)
}

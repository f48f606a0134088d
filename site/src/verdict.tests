import ./election { poll_of }

test "a win on votes names the winner's backers" {
  expect sentence(poll_of([(:moss, :vesper, 2)])) == "Vesper won on votes, with Moss's."
  poll = poll_of([(:rime, :moss, 2), (:cinder, :moss, 3), (:vesper, :moss, 1), (:moss, :rime, 99)])
  expect sentence(poll) == "Moss won on votes, with Cinder's, Vesper's and Rime's."
}

test "a win on goodwill names all who tied on votes, and not one who only had the goodwill" {
  poll = poll_of([
    (:moss, :cinder, 30), (:cinder, :moss, 40), (:vesper, :rime, 20), (:cinder, :duchess, 39),
    (:moss, :duchess, 1),
  ])
  expect sentence(poll)
    == "Moss tied with Cinder and Rime on 1 vote and won on goodwill, 40 to 30 and 20."
}

test "a win on ballot order tells those who were level from those who only had the votes" {
  expect sentence(poll_of([(:moss, :cinder, 30), (:cinder, :moss, 30), (:vesper, :rime, 20)]))
    == "Cinder and Moss were level on 1 vote and 30 goodwill, so Moss won as the later on the ballot."
      + " Rime also had 1 vote, but less goodwill."
}

test "if nobody votes, all six are level" {
  expect sentence(poll_of([]))
    == "Cinder, Vesper, Moss, Bombast, Duchess and Rime were level on 0 votes and 0 goodwill, "
      + "so Rime won as the latest on the ballot."
}

test "the margin says when it took a tie-break, or nobody voted" {
  var poll = Poll { readings: [[0; 6]; 6] }
  expect margin(poll) == "by default, with no votes cast"
  poll.readings[0][1] = 5
  poll.readings[1][0] = 5
  expect margin(poll) == "with 1 vote, on a tie-break"
  poll.readings[2][1] = 5
  expect margin(poll) == "with 2 votes"
}

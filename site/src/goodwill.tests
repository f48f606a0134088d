// Cinder and Vesper are `gap_mm` apart, and everyone else is far from everyone.
fn keep_apart(edit gauges: Gauges, gap_mm: Int, beats: Int = 1) {
  places = [0, gap_mm, 1000, 2000, 3000, 4000].map(mm => Point { x: mm * hairs_per_mm })
  for _ in 0..beats { gauges.canvass(places) }
}

test "company fills both planets' gauges, and nobody else's" {
  var gauges = Gauges()
  keep_apart(edit gauges, 0)
  expect gauges.poll().readings[0] == [0, 5, 0, 0, 0, 0]
  expect gauges.poll().readings[1] == [5, 0, 0, 0, 0, 0]
  expect gauges.poll().readings[2] == [0, 0, 0, 0, 0, 0]
}

test "a closer pass earns more, and one out of reach earns nothing" {
  // Ten beats give 100 × (1 − (1 − closeness / 2000)¹⁰).
  for (gap_mm, expected) in [(0, 40), (50, 31), (90, 9), (100, 0)] {
    var gauges = Gauges()
    keep_apart(edit gauges, gap_mm, beats: 10)
    expect gauges.poll().reading(:cinder, :vesper) == expected
  }
}

test "a gauge stops at full, and leaks away once its company has gone" {
  var gauges = Gauges()
  keep_apart(edit gauges, 0, beats: 500)
  expect gauges.poll().reading(:cinder, :vesper) == 100
  keep_apart(edit gauges, 300, beats: 88)
  expect gauges.poll().reading(:cinder, :vesper) == 50 and not gauges.is_empty()
  keep_apart(edit gauges, 300, beats: 2000)
  expect gauges.is_empty()
}

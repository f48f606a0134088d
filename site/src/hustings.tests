import test_tabs { BrowserTab, css, wait }
import ./helpers { angle_of, gap, number_in, on_sheet, open_page, place_of }
import ./vector { Vector }

with test_tabs

fn shown(tab: BrowserTab, voter: Planet, candidate: Planet) -> Int {
  if voter == candidate { return 0 }
  texts = tab.texts(css("[data-voter={voter.name}] [data-for={candidate.name}]"))
  texts[0].to_int() else panic("a gauge doesn't show a number")
}

// Counts the votes from the numbers on the board, and checks all else that's shown against them.
fn recount(tab: BrowserTab) -> Planet {
  var votes = List.filled(6, 0), sums = List.filled(6, 0)
  for voter in Planet.all {
    row = Planet.all.map(candidate => shown(tab, voter, candidate))
    for i, reading in row { sums[i] += reading }
    choice = row.find_last_where(reading => reading > 0 and some(reading) == row.max())
    check_marks(tab, voter, row, choice.map(i => Planet.all[i]))
    if choice is some(i) { votes[i] += 1 }
  }

  expect tab.texts(css(".votes td")) == votes.map(count => "{count}")
  expect tab.texts(css(".sums td")) == sums.map(sum => "{sum}")
  leader = Planet.all.sorted_by(planet => (votes[Int(planet)], sums[Int(planet)]))[5]
  expect tab.attribute(css(".leading"), "data-for") == leader.name
  leader
}

fn check_marks(tab: BrowserTab, voter: Planet, row: [Int], choice: Planet?) {
  expect gap(tab, "[data-tubes={voter.name}]", on_sheet(voter.name)) == 0.0
  for rival in Planet.all.filter(planet => planet != voter) {
    tube = "[data-tubes={voter.name}] rect[data-for={rival.name}]"
    expect number_in(tab, tube, "height") == F64(row[Int(rival)]) / 4.0
    expect tab.attribute(css(tube), "fill") == "{rival.color}"
    bar = css("[data-voter={voter.name}] [data-for={rival.name}] i")
    expect (tab.attribute(bar, "style") else "").contains("width: {row[Int(rival)]}%")
  }

  for mark in ["[data-voter={voter.name}] .vote", "[data-tubes={voter.name}] circle"] {
    if choice is some(planet) {
      expect tab.attribute(css(mark), "data-for") == planet.name
    } else {
      expect tab.count(css(mark)) == 0
    }
  }
}

test "the votes follow the gauges that are shown, which the bell then empties" {
  set_time_limit(2m)
  tab = open_page()
  expect tab.count(css(".gauge")) == 30 and tab.count(css("[data-voter=moss] [data-for=moss]")) == 0
  expect tab.count(css(".rack")) == 6
  _ = recount(tab)
  wait(15s)

  // This frame is the last beat before the bell.
  expect angle_of(tab, ".hand") == 359.55
  leader = recount(tab)
  wait(250ms)
  expect tab.texts(css(".gauge, .votes td, .sums td")) == List.filled(42, "0")
  expect tab.count(css(".vote, .leading")) == 0
  wait(1s)
  _ = recount(tab)
  wait(2s)
  expect place_of(tab, on_sheet(leader.name)) == Vector {}
}

test "each gauge and each count of votes is under the right names" {
  tab = open_page()
  names: List<Text> = ["Cinder", "Vesper", "Moss", "Bombast", "Duchess", "Rime"]
  expect tab.texts(css("th[scope=col]"))[1..] == names
  expect Planet.all.flat_map(voter => tab.texts(css("[data-voter={voter.name}] th"))) == names
  expect Planet.all.flat_map(voter => tab.texts(css("{on_sheet(voter.name)} text"))) == names
  for i, candidate in Planet.all {
    column = "td:nth-child({i + 2})"
    expect tab.count(css("{column} .gauge[data-for={candidate.name}]")) == 5
    expect tab.attribute(css(".votes {column}"), "data-for") == candidate.name
  }
}

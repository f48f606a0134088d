import test_tabs { BrowserTab, css, role, wait }
import ./helpers {
  angle_of, board_in, board_row, hurry_to_bell, moment, number_in, on_sheet, open_page, place_of,
  set_all_in_step, slide_to,
}
import ./vector { Vector }

with test_tabs

test "a rehearsal opens at the bell, and the board follows its slider back to now" {
  tab = open_page()
  present = board_in(tab, ".hustings")
  tab.click("Rehearse")
  expect tab.texts(css(".hustings h2")) == ["Goodwill in rehearsal At the bell"]
  expect board_row(tab, "votes") == "1 1 1 2 1 0"
    and board_row(tab, "sums") == "107 155 181 140 76 33"
  slide_to(tab, 15s)
  expect tab.value("Moment to rehearse") == "0" and board_in(tab, ".hustings") == present
  slide_to(tab, 5s)
  expect moment(tab) == "5.00 s before the bell" and board_row(tab, "votes") == "1 1 0 1 2 1"
  tab.click("Rehearse")
  expect board_in(tab, ".hustings") == present and tab.count(css(".prompter, .rehearsed")) == 0
  tab.click("Rehearse")
  expect moment(tab) == "At the bell"
}

test "from between two beats, the slider still reaches both now and the bell" {
  tab = open_page()
  tab.set_frame_rate(50)
  wait(290ms)
  tab.press("e")
  expect moment(tab) == "At the bell" and tab.is_focused("Moment to rehearse")
  for (key, seconds) in [("left", "0.05"), ("home", "14.71"), ("right", "14.70")] {
    tab.press(key)
    expect moment(tab) == "{seconds} s before the bell"
  }

  tab.press("escape")
  expect moment(tab) == "" and tab.is_focused("Rehearse")
}

test "a rehearsal holds the clock, which then goes on paused, running or hurried" {
  set_time_limit(2m)
  tab = open_page()
  (key, timer) = each(("p", "Bell in 15 s"), ("n", "Bell in 14 s"), ("h", "Bell in 10 s"))
  tab.press(key)
  tab.press("e")
  expect tab.is_disabled("Hurry") and tab.is_disabled(if key == "p" { "Run" } else { "Pause" })
  tab.press(each("p", "h"))
  wait(1m)
  expect angle_of(tab, ".hand") == 225.0
  tab.press(each("e", "escape"))
  wait(1s)
  expect tab.texts(role(:timer)) == [timer]
}

test "merely looking changes no election, medal or flower" {
  set_time_limit(2m)
  (tab, untouched) = (open_page(), open_page())
  tab.click("Hurry")
  before = tab.screen()
  tab.click("Rehearse")
  for before_bell in [15s, 0s, 7s, 0s] { slide_to(tab, before_bell) }
  tab.press("p")
  wait(16s)
  untouched.click("Pause")
  wait(104s)
  expect tab.texts(css(".ruler")) == ["The Old Sun"] and tab.is_visible("0 of 6")
  tab.click("Rehearse")
  expect tab.screen() == before
    and place_of(tab, on_sheet("bombast")) == Vector { x: -104.56, y: -146.52 }
  wait(3.75s)
  expect tab.texts(css(".ruler")) == ["Bombast"]
  for page in [tab, untouched] {
    page.click("Enlarge Fig. 1 · The Old Sun")
    page.click("Save as SVG")
  }

  expect tab.downloads()[0].text() == untouched.downloads().last()?.text()
}

test "the rehearsal follows every control at once, and its slider stays put" {
  tab = open_page()
  tab.click("Rehearse")
  slide_to(tab, 5s)
  var boards: List<List<Text>> = [board_in(tab, ".hustings")]
  for control in ["48 teeth", "Reverse", "Call the fixer for Rime"] {
    tab.click(control)
    wait(1s)
    expect not boards.has(board_in(tab, ".hustings")) and moment(tab) == "5.00 s before the bell"
    boards.push(board_in(tab, ".hustings"))
  }

  expect tab.texts(css("[role=timer], .forecast b")) == ["Bell in 15 s", "Rime"]
  tab.click("Unrig")
  expect board_in(tab, ".hustings") == boards[0] and moment(tab) == "5.00 s before the bell"
}

test "a rigged election's count is the board that was rehearsed" {
  tab = open_page()
  tab.click("Rehearse")
  tab.type("Arm", "100")
  for (voter, rival, readings) in [("cinder", "vesper", "68 82"), ("vesper", "cinder", "68 69")] {
    gauges =
      css("[data-voter={voter}] [data-for={rival}], [data-voter={voter}] .vote[data-for=rime]")
    expect tab.texts(gauges).join(" ") == readings
  }

  rehearsed = board_in(tab, ".hustings")
  tab.press("escape")
  wait(16s)
  tab.click("See the count")
  expect tab.texts(css(".ruler")) == ["Rime"] and board_in(tab, ".count") == rehearsed
  expect tab.is_visible("Rime tied with Bombast on 2 votes and won on goodwill, 217 to 142.")
}

test "Escape in a dialog closes only the dialog" {
  tab = open_page()
  tab.click("Rehearse")
  tab.click("Rules")
  tab.press("escape")
  expect tab.count(css("dialog")) == 0 and moment(tab) == "At the bell"
  tab.press("escape")
  expect moment(tab) == "" and tab.is_focused("Rules")
}

fn needs(tab: BrowserTab) -> List<Text> { tab.texts(css(".need")) }

// The seconds before the bell at which each bar in a voter's lane begins and ends.
fn bars(tab: BrowserTab, voter: Str) -> List<(F64, F64)> {
  steps = number_in(tab, "#cue", "max")
  expect tab.attribute(css("[data-lane={voter}] svg"), "viewBox") == "0 0 {steps.to_fixed(0)} 1"
  List.filled_by(tab.count(css("[data-lane={voter}] rect")), i => {
    bar = "[data-lane={voter}] rect:nth-of-type({i + 1})"
    left = steps - number_in(tab, bar, "x")
    ((left - 0.5) / 20.0, (left - number_in(tab, bar, "width") + 0.5) / 20.0)
  })
}

test "each voter's lane marks its passes, and says what its vote would take at that moment" {
  tab = open_page()
  tab.click("Rehearse")
  expect needs(tab) == [68, 68, 63, 50, 15].map(gain => "Rime needs {gain} more")
  expect Planet.all[..5].map(voter => bars(tab, voter.name).size) == [0, 0, 0, 2, 2]
  expect bars(tab, "bombast")[1] == (6.35, 5.6) and bars(tab, "duchess")[1] == (7.15, 6.25)
  slide_to(tab, 5s)
  expect needs(tab)[4] == "Rime has its vote"

  // Moss would lose a tie with Duchess.
  tab.click(role(:tab, "Moss"))
  expect tab.texts(css("[data-lane] b")) == ["Cinder", "Vesper", "Bombast", "Duchess", "Rime"]
  expect tab.texts(css("[data-voter=bombast] .gauge"))[2..4] == ["42", "43"]
  expect needs(tab)[2] == "Moss needs 2 more" and not bars(tab, "cinder").is_empty()

  tab.click(role(:tab, "Rime"))
  tab.type("Arm", "100")
  expect not bars(tab, "cinder").is_empty()
}

test "one point would win an abstainer, and constant company fills a lane" {
  tab = open_page()
  set_all_in_step(tab, 250)
  hurry_to_bell(tab)
  tab.click("Rehearse")
  expect needs(tab)[0] == "Rime has its vote" and bars(tab, "cinder") == [(40.0, 0.0)]
  expect needs(tab)[1..] == List.filled(4, "Rime needs 1 more")
}

test "even 100 wouldn't do against a full gauge for someone later on the ballot" {
  tab = open_page()
  set_all_in_step(tab, 60)
  hurry_to_bell(tab)
  tab.click("Rehearse")
  tab.click(role(:tab, "Duchess"))
  expect needs(tab)[..4] == List.filled(4, "Even 100 wouldn't do")
  expect needs(tab)[4] == "Duchess has its vote"
}

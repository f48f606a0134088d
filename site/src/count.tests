import test_tabs { BrowserTab, css, role, wait }
import ./helpers { board_in, forecast, hurry_to_bell, open_page, set_all_in_step }

with test_tabs

fn words_of_count(tab: BrowserTab) -> List<Text> {
  tab.texts(css(".count h2, .verdict, .count li"))
}

test "a count is the deciding board, and stays with its reign through a bell and tinkering" {
  set_time_limit(2m)
  tab = open_page()
  wait(15s)
  expect not tab.is_visible("See the count")
  deciding = board_in(tab, ".hustings")
  wait(1s)
  tab.click("Hurry")
  tab.click("See the count")
  words = words_of_count(tab)
  expect board_in(tab, ".count") == deciding
  expect words == [
    "Bombast's count",
    "Bombast won on votes, with Moss's and Duchess's.",
    "Cinder backed Vesper",
    "Vesper backed Cinder",
    "Moss backed Bombast",
    "Bombast backed Moss",
    "Duchess backed Bombast",
    "Rime backed Duchess",
  ]

  wait(10s)
  expect words_of_count(tab) == words and board_in(tab, ".count") == deciding
  tab.click("Close")
  tab.click("See the count")
  expect words_of_count(tab)[..2]
    == ["Duchess's count", "Duchess tied with Cinder on 2 votes and won on goodwill, 109 to 107."]
  tab.click("Close")

  tab.type("Arm", "85")
  tab.click("Enlarge Fig. 2 · Bombast")
  tab.click(css(".plate button", text: "See the count"))
  expect words_of_count(tab) == words and board_in(tab, ".count") == deciding

  // Closing the count goes back to the flower.
  tab.press("escape")
  tab.click("Close")
  tab.click("Enlarge Fig. 1 · The Old Sun")
  expect tab.texts(css(".plate button")) == ["Save as SVG", "Close"]
}

test "a count shows who abstained, and says when the order of the ballot settled it" {
  set_time_limit(2m)
  tab = open_page()
  set_all_in_step(tab, 250)
  for _ in 0..2 { hurry_to_bell(tab) }
  tab.click("See the count")
  expect words_of_count(tab) == [
    "Rime's count",
    "Cinder and Rime were level on 1 vote and 100 goodwill, so Rime won as the later on the ballot.",
    "Cinder backed Rime",
    "Vesper abstained",
    "Moss abstained",
    "Bombast abstained",
    "Duchess abstained",
    "Rime backed Cinder",
  ]
}

test "if nobody votes, Rime is elected by default, with no arrows and six abstentions" {
  set_time_limit(2m)
  tab = open_page()
  tab.click("Pause")
  set_all_in_step(tab, 250)
  tab.click(role(:tab, "Cinder"))
  tab.type("Arm", "60")
  tab.click("Run")
  hurry_to_bell(tab)
  expect tab.texts(css(".ruler")) == ["Bombast"] and tab.count(css(".ballot")) > 0
  expect forecast(tab) == "Rime wins by default, with no votes cast."
  hurry_to_bell(tab)
  expect tab.texts(css(".ruler")) == ["Rime"] and tab.count(css(".ballot")) == 0
  expect tab.is_visible("Elected by default, with no votes cast.")
  tab.click("See the count")
  expect tab.texts(css(".count li")) == Planet.all.map(voter => "{voter.title} abstained")
}

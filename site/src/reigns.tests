import test_tabs { BrowserTab, css, role, wait }
import ./helpers { hurry_to_bell, on_sheet, open_page, place_of }
import ./svg_text { numbers_in, points_in }
import ./vector { Vector }

with test_tabs

// How far from the middle the enlarged flower reaches, going by the lines that are drawn.
fn reach_of_enlargement(tab: BrowserTab) -> F64 {
  var reach = 0.0
  for pen in Planet.all {
    points = tab.attribute(css("dialog [data-pen={pen.name}]"), "points") else ""
    for point in points_in(points) { reach = max(reach, point.length()) }
  }

  reach
}

test "before the first bell there are no flowers, and nobody has been crowned" {
  tab = open_page()
  expect tab.texts(css(".ruler")) == ["The Old Sun"] and tab.count(css(".pressing")) == 0
  expect tab.is_visible("0 of 6") and tab.count(css(".vacant")) == 1
}

test "each reign leaves its own flower, captioned with its victor's promise" {
  set_time_limit(2m)
  tab = open_page()
  wait(54s)
  drawn = tab.attribute(css(".ink [data-pen=rime]"), "points") else ""
  wait(1.5s)
  expect tab.texts(css(".gallery h3")) == ["Fig. 2 · Bombast", "Fig. 1 · The Old Sun"]
  expect tab.texts(css(".gallery q")).first() == "I shall double the size of infinity."
  expect tab.texts(css(".proclamation p")) == [
    "Duchess",
    "A ring for every world, however common.",
    "Elected with 2 votes, on a tie-break.",
  ]
  expect tab.is_visible("2 of 6") and tab.count(css(".vacant")) == 0
  expect tab.is_visible(role(:img, "Duchess has ruled"))
    and tab.is_visible(role(:img, "Rime has yet to rule"))

  // The new reign starts on clean paper, over the ghost of the last one.
  expect tab.attribute(css(".ink [data-pen=rime]"), "points") == ""
  tab.click("Enlarge Fig. 2 · Bombast")
  kept = tab.attribute(css("dialog [data-pen=rime]"), "points") else ""
  expect drawn.size > 5000 and kept.starts_with(drawn)
  expect tab.attribute(css(".old-ink [data-pen=rime]"), "points") == kept

  tab.click("Save as SVG")
  file = tab.downloads()[0]
  expect file.name == "election-for-the-sun-2.svg" and file.text().contains(kept)
  expect file.text().contains("“I shall double the size of infinity.”")
  tab.click("Close")
  expect tab.count(css("dialog")) == 0
}

test "a ruler who wins again has a new promise, and a flower that's washed where it was left alone" {
  set_time_limit(2m)
  tab = open_page()
  for planet in Planet.all {
    tab.click(role(:tab, planet.title))
    tab.click("12 teeth")
    if tab.is_visible("Clockwise") == (planet == :moss) { tab.click("Reverse") }
  }

  for _ in 0..3 { hurry_to_bell(tab) }
  expect tab.texts(css(".gallery h3")) == ["Fig. 3 · Moss", "Fig. 2 · Moss", "Fig. 1 · The Old Sun"]
  expect tab.texts(css(".reigns q"))[..3] == [
    "It will be spring everywhere, all at once.",
    "I shall make the void itself habitable.",
    "An ocean in every crater, a moon over every door.",
  ]

  // Only the old Sun's reign was tinkered with, and a ruler draws no line.
  washed = [1, 2, 3].map(row => tab.count(css(".gallery li:nth-child({row}) polygon[points*=',']")))
  expect washed == [5, 5, 0]

  // Rime's arm is shortened once its pen is down, so its line alone can't close.
  wait(4s)
  tab.type("Arm", "240")
  hurry_to_bell(tab)
  tab.click("Enlarge Fig. 4 · Moss")
  bare =
    Planet.all.filter(pen => tab.attribute(css("dialog [data-wash={pen.name}]"), "points") == "")
  expect bare == [:moss, :rime]
  tab.click("Save as SVG")
  saved = tab.downloads()[0].text()
  for pen in Planet.all {
    points = tab.attribute(css("dialog [data-wash={pen.name}]"), "points") else ""
    expect saved.contains("fill='{pen.color}' points='{points}'")
  }
}

test "the flower that's clicked is the one that's enlarged, and it fits its frame and its file" {
  set_time_limit(2m)
  tab = open_page()
  for _ in 0..2 { hurry_to_bell(tab) }
  for (figure, reach) in [("Fig. 1 · The Old Sun", 250.0), ("Fig. 2 · Bombast", 430.0)] {
    tab.click("Enlarge {figure}")
    expect tab.texts(css("dialog h3")) == [figure] and reach_of_enlargement(tab).is_near(reach, 0.2)
    frame = tab.attribute(css("dialog .pressing"), "viewBox") else ""
    edges = numbers_in(frame).map(edge => edge.round())
    half = reach + 8.0
    expect edges == [-half, -half, 2.0 * half, 2.0 * half]

    // The file's dial has a radius of 480.
    tab.click("Save as SVG")
    saved = tab.downloads().last()?.text() else ""
    scale = saved.cut_text("scale(").1?.cut(')').0.to_float() else panic("the file has no scale")
    expect (scale * reach).is_near(450.0, 0.5)
    tab.click("Close")
  }
}

test "with the fixer's help, all six are crowned in turn" {
  set_time_limit(4m)
  tab = open_page()
  for crowned, planet in Planet.all {
    expect tab.is_visible("{crowned} of 6") and tab.has_text(css(".honors"), "Crown all six")
    tab.click(role(:tab, planet.title))
    tab.click("Call the fixer for {planet.title}")
    hurry_to_bell(tab)
    wait(3.25s)
    expect tab.texts(css(".ruler")) == [planet.title]
    expect place_of(tab, on_sheet(planet.name)) == Vector {}
  }

  expect tab.has_text(css(".honors"), "Maker of suns!") and tab.count(css(".gallery li")) == 6
}

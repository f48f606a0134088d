import test_tabs { css, wait }
import ./helpers { gap, on_sheet, open_page, place_of }
import ./vector { Vector }

with test_tabs

test "the winner is crowned and pinned to the middle, and the old axle swings round it" {
  set_time_limit(2m)
  tab = open_page()
  wait(19s)
  for _ in 0..3 {
    axle = place_of(tab, "#axle")
    wait(1s)
    expect place_of(tab, "#axle") != axle
    expect place_of(tab, on_sheet("bombast")) == Vector {}
    expect gap(tab, "#axle", on_sheet("bombast")).is_near(180.0, 0.02)
    expect gap(tab, "#axle", on_sheet("rime")).is_near(250.0, 0.02)
  }

  expect tab.count(css(".crown")) == 1 and place_of(tab, "#throne") == Vector {}
  expect tab.texts(css(".caption")) == ["“I shall double the size of infinity.”"]
}

test "the crown travels with the winner on its way to the middle" {
  tab = open_page()
  wait(15.25s)
  for _ in 0..3 {
    place = place_of(tab, on_sheet("bombast"))
    expect place != Vector {} and place_of(tab, "#throne") == place
    wait(1s)
  }
}

// Their arms of 75 and 215 mm turn together, 54° apart.
test "Cinder and Duchess keep their distance all through an election and its procession" {
  set_time_limit(2m)
  tab = open_page()
  wait(14s)
  for _ in 0..20 {
    wait(250ms)
    expect gap(tab, on_sheet("cinder"), on_sheet("duchess")).is_near(181.37, 0.03)
  }
}

test "each pen's line ends at its planet, and the ruler has none" {
  set_time_limit(2m)
  tab = open_page()
  wait(22s)
  expect tab.attribute(css(".ink [data-pen=bombast]"), "points") == some("")
  for pen in ["cinder", "rime"] {
    place = place_of(tab, on_sheet(pen))
    points = tab.attribute(css(".ink [data-pen={pen}]"), "points") else ""
    expect points.ends_with(" {place.x.to_fixed(1)},{place.y.to_fixed(1)} ")
  }
}

test "between beats, a line in each pen's own color still reaches its planet" {
  tab = open_page()
  tab.set_frame_rate(50)
  wait(290ms)
  for pen in Planet.all {
    place = place_of(tab, on_sheet(pen.name))
    join = tab.attribute(css("path.ink[stroke='{pen.color}']"), "d") else ""
    expect join.ends_with("L{place.x} {place.y}") and not join.starts_with("M{place.x} {place.y}")
    expect tab.attribute(css(".ink [data-pen={pen.name}]"), "stroke") == "{pen.color}"
  }
}

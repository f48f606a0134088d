// What the saved file paints is tested in wash.tests and test/paint.py.
import test_tabs { wait }
import ./helpers { open_page }

test "a saved flower is named by its figure, and has its promise and its mandate" with test_tabs {
  set_time_limit(2m)
  tab = open_page()
  wait(16s)
  tab.click("Enlarge Fig. 1 · The Old Sun")
  tab.click("Save as SVG")
  [file] = tab.downloads() else panic("just one file is saved")
  words = file.text().split('<').list().filter(tag => tag.starts_with("text"))
  expect file.name == "election-for-the-sun-1.svg"
  expect words.filter_map(tag => tag.cut('>').1) == [
    "“I have shone quite enough. Sort it out among yourselves.”",
    "Fig. 1 · The Old Sun. Never elected.",
  ]
}

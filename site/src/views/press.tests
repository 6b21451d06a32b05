import test_tabs { css }
import ../helpers { open_game }

with test_tabs

test "a season's shelf has its defense, then its farewells, and then its insult" {
  tab = open_game([:endorse(:upstairs)])
  tab.click("Pamphlets")
  expect tab.texts(css(".shelf h3")) == ["Season 1", "Before the noise"]
  expect tab.count(css(".shelf:last-child .leaflet")) == 13
  expect tab.texts(css(".shelf:first-child cite"))
    == ["In Defense of the Solid Roof"]
      + List.filled(5, Text("Farewell to the Solid Roof"))
      + ["A Prayer for Those Who Believe in the Solid Roof"]
  expect tab.texts(css(".shelf:first-child small")).map(line => Text(line.cut(',').0)) == [
    "Provost Nautilus", "Colonel Urchin", "Brother Whelk", "Professor Krill", "Doctor Cuttle",
    "Miss Elver", "Brother Whelk",
  ]
}

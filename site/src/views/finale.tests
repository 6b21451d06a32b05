import test_tabs { css, wait }
import ../helpers { open_game, open_on, stored_text }
import ../rules/fixtures { road_of, road_to, road_to_hello, road_to_one_short }
import ../rules/game { Decision }

with test_tabs

test "a city that is right about everything says hello" {
  tab = open_game(road_to_hello)
  expect tab.texts(css(".season")) == ["The Day"]
  expect tab.texts(css(".bulletin h2")) == ["Hello"]
  expect tab.has_text(css(".story"), "The ice opens above the Docks")
  expect tab.texts(css(".bulletin dd"))
    == ["✓ Most expected a visitor.", "✓ Most expected the Docks.", "✓ Most expected drums."]
  expect tab.is_disabled("Stand by the Upstairs")
}

test "the ending says what was expected and what was true, and is remembered in the next game" {
  tab = open_game(List.filled(9, :endorse(:worm)))
  tab.click("Stand by the Worm")
  tab.click("Wait for the Day")
  expect tab.texts(css(".bulletin h2")) == ["The Rear Guard"]
  expect tab.texts(css(".bulletin dd")) == [
    "✗ Most expected a beast, but it was a visitor.",
    "✗ Most expected the Farms, but it was the Docks.",
    "✗ Nothing was agreed. It was drums.",
  ]
  expect tab.is_visible("Endings found: 1 of 13")

  tab.click("Play again")
  expect tab.texts(css(".masthead p")) == ["Season 1 of 10", "3 pearls"]
  for season in 1..=10 {
    tab.click("Stand by the Solid Roof")
    tab.click(if season == 10 { "Wait for the Day" } else { "Next season" })
  }

  expect tab.texts(css(".endings .found")) == ["The Rear Guard", "Any Other Business"]
}

test "every ending is told and drawn" {
  set_time_limit(120s)
  ending = each(Ending.all)
  tab = open_game(road_to(ending))
  wait(2s)
  expect tab.texts(css(".bulletin h2")) == [ending.title]
  expect tab.has_text(css(".story"), "the Docks")
}

test "The Wrong Door says how many waited at the right place" {
  tab = open_game(road_to_one_short)
  expect tab.texts(css(".bulletin h2")) == ["The Wrong Door"]
  expect tab.texts(css(".agreed")) == ["a visitor 11"]
  expect tab.texts(css(".count-place li.for-docks")) == ["the Docks 9"]
  expect tab.has_text(
    css(".story"),
    "above the Docks, where only nine have thought to wait, which is too few to be noticed, and shines",
  )
  expect tab.texts(css(".log")) == [
    "Mission log: Water, as hoped. One oddly rectangular rock. Something that looks like cake, far off.",
  ]
}

test "The Wrong Door says that nobody waited, if nobody did" {
  tab = open_game(List.filled(10, :endorse(:upstairs)))
  expect tab.texts(css(".bulletin h2")) == ["The Wrong Door"]
  expect tab.count(css(".count-place li.for-docks")) == 0
  expect tab.texts(css(".story")) == [
    "The guest houses are aired and the cake is iced. The visitor comes through above the Docks, where nobody has thought to wait, and shines its lamp for a while on the back of a shed. The Academy concludes that there is somebody upstairs, and that they are very rude.",
  ]
}

test "The Rear Guard faces the army toward the place that ten or more expect" {
  worms = List.filled(9, Decision.endorse(:worm))
  fevered_singer: List<Decision> = [
    :endorse(:upstairs), :endorse(:upstairs), :endorse(:singer), :endorse(:singer),
    :patch(:singer, :fever), :endorse(:singer), :endorse(:singer),
  ]

  (road, count, facing) = each(
    (road_of(:worm), "the Farms 12", "toward the Farms"),
    (road_of(:crack, worms[..8]), "the Farms 10", "toward the Farms"),
    (road_of(:roof, worms), "the Farms 9", "in several directions"),
    (road_of(:roof, fevered_singer), "Old Town 11", "toward Old Town"),
  )
  tab = open_game(road)
  expect tab.texts(css(".bulletin h2")) == ["The Rear Guard"]
  expect tab.texts(css(".count-place li"))[0] == count
  expect tab.texts(css(".story")) == [
    "The army waits, facing gallantly {facing}. The beast comes through above the Docks, looks at the backs of their heads, takes a little water and goes to sleep. A medal is struck for having frightened it.",
  ]
}

test "an old save reopens on the count and ending that it replays to, and finds no ending by that" {
  text = `{"seed":1782,"decisions":[{"endorse":"roof"},{"patch":["roof","wheels"]},{"endorse":"roof"},{"patch":["upstairs","kettle"]},{"run":"pulse"},{"run":"survey"},{"endorse":"upstairs"},{"patch":["upstairs","anchor"]},{"run":"gong"},{"patch":["worm","attics"]}],"is_reading":false,"endings":["rear_guard"]}`
  tab = open_on(text)
  expect tab.texts(css(".bulletin h2")) == ["The Wrong Door"]
  expect tab.texts(css(".count-arrival li")).join(", ")
    == "a visitor 11, a god 4, nothing 2, a collapse 1, a beast 1"
  expect tab.texts(css(".count-place li")).join(", ")
    == "the Docks 9, Old Town 4, the Farms 1, no idea 5"
  expect tab.texts(css(".endings .found")) == ["The Rear Guard"] and stored_text(tab) == text
}

import json
import test_tabs { css }
import ./helpers { open_game }

with test_tabs

// A tab that the browser has frozen doesn't hear what another one saves.
test "a frozen tab's Play again doesn't wipe out a game that another tab has begun" {
  tab = open_game(List.filled(10, :endorse(:worm)))
  newer = json.encode(Save(7, decisions: List.filled(4, :endorse(:singer))))
  tab.store(:local, "ceiling", newer, is_heard: false)
  tab.click("Play again")
  expect tab.texts(css(".season")) == ["Season 5 of 10"]
}

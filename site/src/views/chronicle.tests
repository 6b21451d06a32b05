import test_tabs { css }
import ../helpers { open_game }
import ../rules/fixtures { road_to_one_short }

with test_tabs

const titles = css(".annal h3")

test "each decided season has an entry, with its news, decision, defections and count" {
  tab = open_game(road_to_one_short[..6].map(decision => decision))
  tab.click("Chronicle")
  expect tab.texts(titles) == List.filled_by(6, at => "Season {at + 1}")
  expect tab.texts(css(".telling")) == ["Unfinished telling"]
  expect tab.count(css(".chart .right")) == 0
  expect tab.texts(css(".annal button")) == List.filled(6, "Look back")
  expect tab.texts(css(".annal:nth-child(5) dd")) == [
    "warm ice",
    "Paid for a test: Listen for a heartbeat. Result: no heartbeat.",
    "Provost Nautilus and Dame Limpet left the Solid Roof for the Singer.",
    "nothing 11, a god 6, a collapse 1, a beast 1; Old Town 6, the Farms 1; no signal",
  ]
  expect tab.texts(css(".annal dl > :nth-child(2) dd")) == [
    "Endorsed the Solid Roof.",
    "Gave the Solid Roof an excuse: “The Roof turns on a wheel, which turns on a wheel.”",
    "Endorsed the Solid Roof.",
    "Gave the Upstairs an excuse: “The Neighbor has put the kettle on.”",
    "Paid for a test: Listen for a heartbeat. Result: no heartbeat.",
    "Paid for a test: Raise three ear trumpets. Result: loudest over the Docks.",
  ]
}

test "a season gets its entry as it's decided" {
  tab = open_game()
  tab.click("Chronicle")
  expect tab.count(titles) == 0 and tab.is_visible(css(".blank"))
  tab.click("Theories")
  tab.click("Stand by the Solid Roof")
  tab.click("Chronicle")
  expect tab.texts(titles) == ["Season 1"] and not tab.is_visible(css(".blank"))
}

test "the Day gets its entry only once it has come" {
  tab = open_game(road_to_one_short[..9].map(decision => decision))
  tab.click(css(".cover.school-worm"))
  tab.click("Attach an excuse")
  tab.click("The Worm has an attic, which has an attic.")
  tab.click("Chronicle")
  expect tab.texts(titles)[9..] == ["Season 10"]
  tab.click("Wait for the Day")
  expect tab.texts(titles)[9..] == ["Season 10", "The Day"]
  expect tab.texts(css(".annal:last-child dd")) == [
    "The Wrong Door",
    "a visitor 11, a god 4, nothing 2, a collapse 1, a beast 1; the Docks 9, Old Town 4, the Farms 1; no signal",
  ]
}

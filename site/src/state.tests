import json
import test_tabs { css, open_tab }
import ./helpers {
  open_game, open_on, open_page, plain_seed, store_save, stored_text, unreadable_text,
}

with test_tabs

test "a first visit can be played at once, and a reload keeps the game and its drill" {
  tab = open_tab("/")
  drill = tab.name_of(css("#scene"))
  tab.click("Stand by the Solid Roof")
  tab.reload()
  expect tab.is_visible("The Academy backs the Solid Roof") and tab.name_of(css("#scene")) == drill
  tab.click("Next season")
  tab.reload()
  expect tab.texts(css(".season")) == ["Season 2 of 10"]
}

test "a reload before the first decision doesn't move the drill" {
  tab = open_tab("/")
  drill = tab.name_of(css("#scene"))
  for _ in 0..4 {
    tab.reload()
    expect tab.name_of(css("#scene")) == drill
  }
}

test "at every step from a first visit, the game on the screen is the one that's saved" {
  set_time_limit(120s)
  tab = open_page("/")
  rounds: List<List<Text>> = [
    [],
    ["Stand by the Solid Roof"],
    ["Next season"],
    ["New game", "Start again"],
    ["Tests", "Pay 3 pearls: Listen for a heartbeat", "Theories"],
  ]

  for presses in rounds {
    for press in presses { tab.click(press) }
    expect stored_text(tab) is not none
    other = open_tab("/")
    expect other.screen() == tab.screen()
    other.close()
  }
}

test "a double click makes one decision" {
  tab = open_game()
  tab.double_click("Stand by the Solid Roof")
  tab.double_click("Next season")
  expect tab.texts(css(".season")) == ["Season 2 of 10"]
    and tab.is_visible("It only knows one note")
}

// A tab that the browser has frozen doesn't hear what another one saves.
test "a frozen tab's Play again doesn't wipe out a game that another tab has begun" {
  tab = open_game(List.filled(10, :endorse(:worm)))
  store_save(tab, Save(7, decisions: List.filled(4, :endorse(:singer))), is_heard: false)
  tab.click("Play again")
  expect tab.texts(css(".season")) == ["Season 5 of 10"]
}

// Each has the seasons that the tab has seen played, and the presses that end in a step.
const steps: List<(Int, List<Text>)> = [
  (0, ["Stand by the Solid Roof"]),
  (0, ["Attach an excuse", "The Roof has swallowed a flute."]),
  (0, ["Tests", "Pay 3 pearls: Listen for a heartbeat"]),
  (0, ["Stand by the Solid Roof", "Next season"]),
  (1, ["New game", "Start again"]),
  (10, ["New game", "Start again"]),
  (10, ["Play again"]),
  (10, ["Chronicle", "Decide again: Season 3"]),
]

test "whatever is pressed in a tab that has fallen behind, it catches up and changes nothing" {
  set_time_limit(120s)
  (seasons, presses) = each(steps)
  is_same_game = each(true, false)
  is_reading = each(true, false)
  if is_same_game and seasons == 10 { return }
  tab = open_game(List.filled(seasons, :endorse(:roof)))
  for press in presses[..presses.size - 1] { tab.click(press) }

  var newer =
    Save(if is_same_game { plain_seed } else { 7 }, decisions: List.filled(4, :endorse(:roof)))
  if is_reading { newer.decide(:endorse(:worm)) }
  store_save(tab, newer, is_heard: false)
  tab.click(presses[presses.size - 1])
  expect stored_text(tab) == json.encode(newer)
  expect tab.texts(css(".season")) == ["Season 5 of 10"]
  expect tab.is_visible("Next season") == is_reading
}

test "a game can be played on when the browser will save no more" {
  tab = open_game()
  tab.set_storage_full(true)
  for _ in 1..=2 {
    tab.click("Stand by the Solid Roof")
    tab.click("Next season")
  }

  expect tab.texts(css(".season")) == ["Season 3 of 10"]
  expect tab.has_text(css("body"), "couldn't be saved")

  // Once there's room, the next step saves those seasons too.
  tab.set_storage_full(false)
  tab.click("Stand by the Solid Roof")
  tab.reload()
  expect tab.texts(css(".season")) == ["Season 3 of 10"] and tab.is_visible("Next season")
}

test "a save that can't be read gives a new game" {
  tab = open_on(unreadable_text)
  tab.click("Stand by the Solid Roof")
  expect tab.is_visible("Next season")
}

test "just opening the page doesn't overwrite a save that it can't read" {
  tab = open_on(unreadable_text)
  expect tab.is_enabled("Stand by the Solid Roof")
  expect stored_text(tab) == unreadable_text
}

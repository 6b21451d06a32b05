import test_tabs { css, open_tab }
import ./helpers { open_game, open_on, open_save, save_of, unreadable_text }
import ./rules/fixtures { road_to_hello, road_to_one_short }

with test_tabs

test "a first visit can be played at once, and a reload keeps the game and its drill" {
  tab = open_tab("/")
  drill = tab.name_of(css("#scene"))
  tab.click("Stand by the Solid Roof")
  tab.reload()
  expect tab.is_visible("The Academy backs the Solid Roof") and tab.name_of(css("#scene")) == drill
  tab.click("Next season")
  tab.reload()
  expect tab.texts(css(".season")) == ["Season 2 of 10"]
}

test "a double click makes one decision" {
  tab = open_game()
  tab.double_click("Stand by the Solid Roof")
  tab.double_click("Next season")
  expect tab.texts(css(".season")) == ["Season 2 of 10"]
    and tab.is_visible("It only knows one note")
}

test "if another tab decides while the excuses are open, the season still has one decision" {
  first = open_game()
  second = open_tab("/")
  first.click("Attach an excuse")
  second.click("Stand by the Solid Roof")
  expect first.is_visible("The Academy backs the Solid Roof")
  expect first.count(css("dialog")) == 0 and first.count(css(".statement.patch")) == 0
  second.click("Next season")
  expect first.count(css("dialog")) == 0
}

test "starting again asks first, and clears the desk" {
  tab = open_game([:endorse(:worm)])
  tab.click(css(".cover.school-singer"))
  tab.click("Ledger")
  tab.click("New game")
  tab.click("Keep playing")
  expect tab.texts(css(".season")) == ["Season 2 of 10"]
  tab.click("New game")
  tab.click("Start again")
  expect tab.texts(css(".season")) == ["Season 1 of 10"]
    and tab.is_enabled("Stand by the Solid Roof")
}

test "a save that can't be read gives a new game" {
  tab = open_on(unreadable_text)
  tab.click("Stand by the Solid Roof")
  expect tab.is_visible("Next season")
}

test "the rules open and close" {
  tab = open_game()
  tab.click("How to play")
  expect tab.has_text(
    css("dialog"),
    "You get 1 pearl a season, and 2 more if your theory foresaw the news.",
  )
  tab.click("To the Academy")
  expect tab.count(css("dialog")) == 0
}

test "every paper fits a phone" {
  tab = open_game(road_to_hello[..8].map(decision => decision))
  tab.resize(360, 740)
  for paper in ["Theories", "Tests", "Ledger", "Scholars", "Pamphlets", "Chronicle"] {
    tab.click(paper)
    expect not tab.overflows_horizontally(css("html"))
    expect not tab.overflows_horizontally(css("[aria-label=Papers]"))
  }
}

test "in a small window, every dialog opens with its heading in sight" {
  (width, height) = each((360, 640), (740, 360))
  tab = open_game(road_to_hello[..8].map(decision => decision))
  tab.resize(width, height)
  for button in ["How to play", "Attach an excuse", "New game"] {
    tab.click(button)
    (frame, heading) = (tab.bounding_box(css("dialog")), tab.bounding_box(css("dialog h2")))
    expect 0.0 <= frame.y <= heading.y and heading.y + heading.height <= F64(height)
    tab.press("escape")
  }
}

test "nothing breaks under random clicks" {
  set_time_limit(120s)
  open_game().run_random_steps(60)
}

test "nothing breaks under random clicks in the Chronicle" {
  set_time_limit(120s)
  tab = open_save(save_of([road_to_one_short, road_to_hello]))
  tab.click("Chronicle")
  tab.click("Look back: Season 6")
  tab.run_random_steps(60)
}

// "New game", "Play again" and "Decide again", and what they ask. following.tests has a link's
// question.
import json
import test_tabs { BrowserTab, css, open_tab, role, wait }
import ../helpers {
  choose_telling, open_game, open_save, plain_seed, save_of, store_text, stored_save, stored_text,
}
import ../rules/fixtures { road_of, road_to_one_short, three_roads }
import ../rules/game { Decision }

with test_tabs

const new_game = role(:button, "New game")

fn open_on_the_day() -> BrowserTab { open_save(save_of([road_of(:worm)])) }

fn look_at_season_3(tab: BrowserTab) {
  for press in ["Chronicle", "Look back: Season 3"] { tab.click(press) }
}

fn expect_question(tab: BrowserTab) {
  expect tab.texts(css("dialog h2")) == ["Leave this drill?"]
  expect tab.has_text(css("dialog"), "and lose 1 finished telling of this one.")
}

test "starting again asks first, and clears the desk" {
  tab = open_game([:endorse(:worm)])
  tab.click(css(".cover.school-singer"))
  tab.click("Ledger")
  tab.click("New game")
  tab.click("Keep playing")
  expect tab.texts(css(".season")) == ["Season 2 of 10"]
  tab.click("New game")
  tab.click("Start again")
  expect tab.texts(css(".season")) == ["Season 1 of 10"]
    and tab.is_enabled("Stand by the Solid Roof")
}

test "New game asks before the only finished telling goes, even while looking back" {
  tab = open_on_the_day()
  saved = stored_text(tab)
  if each(false, true) { look_at_season_3(tab) }
  tab.click(new_game)
  expect_question(tab)
  tab.click("Keep playing")
  expect stored_text(tab) == saved

  tab.click(new_game)
  tab.click("Start again")
  expect tab.texts(css(".season")) == ["Season 1 of 10"]
  expect stored_save(tab).seed != plain_seed and stored_save(tab).endings == [:rear_guard]
}

test "a second click where Back to the present was loses nothing" {
  tab = open_on_the_day()
  saved = stored_text(tab)
  look_at_season_3(tab)
  button = tab.bounding_box("Back to the present")
  tab.point_at("Back to the present", button.width - 10.0, button.height / 2.0)
  for _ in 0..2 {
    tab.pointer_down()
    tab.pointer_up()
    wait(600ms)
  }

  expect stored_text(tab) == saved
  expect_question(tab)
}

test "New game counts each finished telling once, whether or not the present one is among them" {
  set_time_limit(120s)
  (worm, roof, begun) = (road_of(:worm), road_of(:roof), List.filled(2, Decision.endorse(:crack)))
  (tellings, loss) = each<(List<List<Decision>>, Text)>(
    ([], ""),
    ([begun], ""),
    ([worm, []], ", and lose 1 finished telling of this one"),
    ([worm, worm], ", and lose 1 finished telling of this one"),
    ([worm, roof], ", and lose 2 finished tellings of this one"),
    ([worm, roof, begun], ", and lose 2 finished tellings of this one"),
  )
  tab = open_save(save_of(tellings))
  tab.click(new_game)
  expect tab.has_text(css("dialog"), "a different drill{loss}. The endings")
}

test "New game asks about an unfinished telling while a Day is looked at, until another tab plays" {
  tab = open_save(save_of([road_to_one_short, [:endorse(:worm)]]))
  choose_telling(tab, 1)
  tab.click("Look back: The Day")
  tab.click("New game")
  expect tab.texts(css("dialog h2")) == ["Abandon this game?"]
  open_tab("/").click("Stand by the Worm")
  expect tab.count(css("dialog")) == 0 and tab.is_visible("Next season")
}

test "on the Day, starting again asks if several tellings would go, and keeps only the endings" {
  button = each("Play again", new_game)
  tab = open_save(save_of(three_roads))
  saved = stored_text(tab)
  tab.click(button)
  expect tab.has_text(css("dialog"), "and lose 3 finished tellings of this one.")
  tab.click("Keep playing")
  expect stored_text(tab) == saved

  tab.click(button)
  tab.click("Start again")
  tab.click("Chronicle")
  expect tab.texts(css(".season")) == ["Season 1 of 10"]
  expect tab.count(css(".annal")) == 0 and tab.texts(css(".telling")) == ["Unfinished telling"]
  save = stored_save(tab)
  expect save.seed != plain_seed and save.endings == [:wrong_door, :reception, :hello]
}

test "Play again drops one telling without a question, even if it was played twice" {
  tab = open_save(save_of([road_to_one_short, road_to_one_short]))
  tab.click("Play again")
  expect tab.count(css("dialog")) == 0 and tab.texts(css(".season")) == ["Season 1 of 10"]
}

test "Decide again says what an unfinished telling gives way to, and Escape keeps that telling" {
  tab = open_on_the_day()
  for press in ["Chronicle", "Decide again: Season 5"] { tab.click(press) }
  saved = stored_text(tab)
  for press in ["Chronicle", "Decide again: Season 2"] { tab.click(press) }
  expect tab.texts(css("dialog h2")) == ["Discard the unfinished telling?"]
  expect tab.texts(css("dialog p")) == [
    "A new telling will begin at season 2, in its place. Your finished tellings and the endings that you have found are kept.",
  ]

  tab.press("escape")
  expect tab.count(css("dialog")) == 0 and tab.texts(css(".season")) == ["Season 5 of 10"]
  expect stored_text(tab) == saved
}

test "looking at a finished Day doesn't spare the question, and declining goes on looking" {
  tab = open_save(save_of([road_to_one_short, [:endorse(:worm)]]))
  choose_telling(tab, 1)
  tab.click("Look back: The Day")
  tab.click("Decide again: Season 3")
  tab.click("Keep playing")
  expect tab.texts(css("#banner b")) == ["Telling 1: The Day"]
  tab.click("Decide again: Season 3")
  tab.click("Discard it")
  expect not tab.is_visible(css("#banner")) and tab.texts(css(".season")) == ["Season 3 of 10"]
}

test "a yes doesn't discard what another tab has played since the question" {
  is_heard = each(true, false)
  tab = open_save(save_of([road_to_one_short, [:endorse(:worm)]]))
  choose_telling(tab, 1)
  tab.click("Decide again: Season 7")
  newer = json.encode(save_of([road_to_one_short, List.filled(3, :endorse(:worm))]))
  store_text(tab, newer, is_heard: is_heard)
  if not is_heard { tab.click("Discard it") }
  expect tab.count(css("dialog")) == 0 and stored_text(tab) == newer
  expect tab.texts(css(".season")) == ["Season 4 of 10"]
}

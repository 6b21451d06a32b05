import json
import test_tabs { BrowserTab, css, open_tab, role }
import ../helpers {
  choose_telling, is_in_window, open_game, plain_seed, save_of, store_save, store_text, stored_text,
}
import ../rules/fixtures { late_road_to_hello, road_to_one_short }
import ../rules/save { Save }
import ../rules/theory { School }

with test_tabs

const banner = css("#banner")
const named = css("#banner b")

fn open_season_7() -> BrowserTab {
  tab = open_game(road_to_one_short[..6].map(decision => decision))
  tab.click("Chronicle")
  tab
}

test "looking back shows that evening, allows no decision, and saves nothing" {
  tab = open_season_7()
  saved = stored_text(tab)
  expect not tab.is_visible(banner)
  tab.click("Look back: Season 2")
  expect tab.texts(named) == ["Unfinished telling: Season 2"]
  expect tab.texts(css(".annal[aria-current=true] h3")) == ["Season 2"]
  expect tab.count(css(".annal")) == 6
  expect tab.name_of(css("#scene")).contains("through 3,800 of")
  expect tab.texts(css(".masthead p")) == ["Season 2 of 10", "4 pearls"]
  expect tab.texts(css(".count-arrival li"))[..2] == ["nothing 13", "a god 4"]
  expect tab.texts(css(".bulletin h2")) == ["The Roof turns on a wheel, which turns on a wheel."]
  expect tab.count(css(".bulletin button")) == 0

  tab.click("Ledger")
  expect tab.count(css("tbody tr")) == 2
  tab.click("Tests")
  expect tab.count(css(".trial button:disabled")) == 6
  tab.click("Theories")
  for school in School.all {
    tab.click(css(".cover.school-{school.name}"))
    expect tab.count(css(".choices button:disabled")) == 2
    expect tab.texts(css(".statement.patch")) == match school {
      :roof => ["The Roof turns on a wheel, which turns on a wheel."]
      :crack => ["The Crack has swallowed a flute."]
      else => List<Text>()
    }
  }

  expect stored_text(tab) == saved
  tab.reload()
  expect tab.texts(css(".masthead p")) == ["Season 7 of 10", "1 pearl"]
  expect not tab.is_visible(banner)
}

test "the keyboard moves through the entries, stops at each end, and comes back" {
  tab = open_season_7()
  tab.press_in("Look back: Season 2", "enter")
  expect tab.is_focused(banner)
  tab.press("tab")
  for _ in 0..2 {
    tab.press("enter")
    expect tab.texts(named) == ["Unfinished telling: Season 1"] and tab.is_focused("Previous entry")
  }

  expect tab.attribute("Previous entry", "aria-disabled") == "true"
  tab.press("tab")
  for season in [2, 3, 4, 5, 6, 6] {
    tab.press("enter")
    expect tab.texts(named) == ["Unfinished telling: Season {season}"]
  }

  expect tab.attribute("Next entry", "aria-disabled") == "true"
  tab.press("tab")
  tab.press("enter")
  expect tab.texts(css(".season")) == ["Season 7 of 10"] and tab.is_focused(css("#bulletin"))
  expect not tab.is_visible(banner)
}

test "the open gazette's own entry has no Next season, until the present" {
  tab = open_game()
  tab.click("Stand by the Solid Roof")
  tab.click("Chronicle")
  tab.click("Look back: Season 1")
  expect not tab.is_visible("Next season")
  tab.click("Back to the present")
  expect tab.is_visible("Next season")
}

test "looking at a Day finds no ending" {
  tab = open_game(road_to_one_short)
  saved = stored_text(tab)
  tab.click("Chronicle")
  tab.click("Look back: Season 10")
  expect not tab.is_visible("Wait for the Day")
  tab.click("Next entry")
  expect tab.texts(named) == ["Telling 1: The Day"]
  expect tab.texts(css(".bulletin h2")) == ["The Wrong Door"]
  expect tab.is_visible("Endings found: 0 of 13") and not tab.is_visible("Play again")
  tab.click("Back to the present")
  expect stored_text(tab) == saved and tab.is_visible("Play again")
}

test "a step in another tab returns to the present, and a look there doesn't" {
  tab = open_season_7()
  tab.click("Look back: Season 2")
  other = open_tab("/")
  other.click("Chronicle")
  other.click("Look back: Season 4")
  expect tab.texts(named) == ["Unfinished telling: Season 2"]
  other.click("Back to the present")
  other.click("Theories")
  other.click("Stand by the Solid Roof")
  expect not tab.is_visible(banner)
  expect tab.texts(css(".season")) == ["Season 7 of 10"] and tab.is_visible("Next season")
}

test "the banner is in sight on any screen, wherever the page is scrolled to" {
  set_time_limit(120s)
  (width, height) = each((390, 800), (320, 640), (740, 360), (1280, 800))
  tab = open_season_7()
  tab.resize(width, height)
  tab.click("Look back: Season 6")

  // It covers neither the gazette's headline nor the city.
  (bar, headline) = (tab.bounding_box(banner), tab.bounding_box(css(".bulletin h2")))
  expect is_in_window(headline, width, height) and bar.y + bar.height <= headline.y
  if width < 992 {
    picture = tab.bounding_box(css("#scene"))
    rise = 200.0 * min(picture.width / 600.0, picture.height / 640.0)
    expect bar.y + bar.height <= picture.y + picture.height - rise
    expect picture.y + picture.height <= headline.y
  }

  for distance in [-5000.0, 600.0, 5000.0] {
    tab.scroll_by(banner, 0.0, distance)
    for part in [banner, named, "Previous entry", "Next entry", "Back to the present"] {
      expect is_in_window(tab.bounding_box(part), width, height)
    }
  }

  expect not tab.overflows_horizontally(css("html")) and not tab.overflows_horizontally(banner)
  expect tab.bounding_box(css("#banner p")).height <= bar.height

  // Going to its buttons by keyboard doesn't lose the reader's place.
  place = tab.bounding_box(css(".chart")).y
  tab.press("tab")
  expect tab.is_focused(role(:button, "Previous entry"))
    and tab.bounding_box(css(".chart")).y == place
}

// All that the page says of a game, leaving out the endings found and the buttons that go on.
fn words_on(tab: BrowserTab) -> List<Text> {
  var words = [tab.name_of(css("#scene"))]
    + tab.texts(css(".expectations, .masthead p, .bulletin :is(h2, p, dd, .quarrels)"))
  for paper in ["Theories", "Tests", "Ledger", "Scholars", "Pamphlets"] {
    tab.click(paper)
    words += tab.texts(css(".papers"))
  }

  words
}

test "each entry of an earlier telling reads, on every paper, as it did when it was played" {
  set_time_limit(240s)
  tab = open_game()
  var save = Save(plain_seed), evenings = List<List<Text>>()
  for decision in road_to_one_short {
    save.go_on()
    save.decide(decision)
    store_save(tab, save)
    evenings.push(words_on(tab))
  }

  tab.click("Wait for the Day")
  evenings.push(words_on(tab))

  later = json.encode(save_of([road_to_one_short, late_road_to_hello]))
  store_text(tab, later)
  choose_telling(tab, 1)
  tab.click("Look back: The Day")
  for evening in reverse evenings {
    expect words_on(tab) == evening
    if evening != evenings[0] { tab.click(role(:button, "Previous entry")) }
  }

  expect stored_text(tab) == later
}

import test_tabs { BrowserTab, css, open_tab }
import ../helpers { choose_telling, is_in_window, open_game, open_save, play, save_of, stored_text }
import ../rules/fixtures { played, road_to_one_short, road_to_speech, three_roads }
import ../rules/game { Decision }
import ../rules/scholars { Scholar }
import ../rules/theory { School }

with test_tabs

const listed = css(".telling")
const chosen = css(".telling:has(:checked) b")
const headline = css(".bulletin h2")
const endorsed = css(".cover:has(.seal) strong")

const three_rows: List<Text> = [
  "Telling 1 The Wrong Door",
  "Telling 2 A Very Long Speech differs from season 10",
  "Telling 3 Hello differs from season 5",
]

fn facts_in(tab: BrowserTab) -> Int {
  tab.click("Ledger")
  tab.count(css("tbody tr"))
}

test "a telling that goes on to its Day is telling 1, and each of its seasons can be decided again" {
  tab = open_game(road_to_one_short[..6].map(decision => decision))
  play(tab, [css(".cover.school-upstairs"), "Endorse the Upstairs"])
  play(tab, ["Attach an excuse", "The Neighbor is looking for somewhere to moor."])
  play(tab, ["Tests", "Pay 4 pearls: Strike the great gong, and wait for an echo"])
  for press in ["Theories", css(".cover.school-worm"), "Attach an excuse"] { tab.click(press) }
  tab.click("The Worm has an attic, which has an attic.")
  tab.click("Chronicle")
  expect tab.texts(listed) == ["Unfinished telling"]
    and not tab.is_visible("Decide again: Season 1")

  tab.click("Wait for the Day")
  expect tab.texts(headline) == ["The Wrong Door"] and tab.is_visible("the Docks 9")
  expect tab.texts(listed) == three_rows[..1] and tab.is_visible("Endings found: 1 of 13")
  expect tab.count(css(".annal")) == 11 and tab.count(css(".chart li.right")) == 3
  expect tab.texts(css(".annal button")).count(label => label == "Decide again") == 10

  // The theory that was last picked gives way to the endorsed one.
  tab.click("Decide again: Season 10")
  expect tab.is_enabled("Stand by the Upstairs") and tab.is_focused(css("#bulletin"))
}

test "deciding the last season again asks nothing, and leaves telling 1 as it was" {
  tab = open_save(save_of(three_roads[..1]))
  tab.click("Chronicle")
  tab.click("Decide again: Season 10")
  expect tab.count(css("dialog")) == 0
  expect tab.texts(css(".masthead p")) == ["Season 10 of 10", "6 pearls"]
  expect tab.is_visible("the Docks 7") and facts_in(tab) == 13
  tab.click("Theories")
  tab.click(css(".cover.school-worm"))
  expect tab.has_text(css(".ideas"), "wheel") and not tab.has_text(css(".ideas"), "attic")

  play(tab, [css(".cover.school-upstairs"), "Stand by the Upstairs"])
  expect tab.texts(headline) == ["A Very Long Speech"]
  expect tab.texts(css(".agreed")) == ["a visitor 12", "the Docks 10"]
  tab.click("Chronicle")
  expect tab.texts(listed) == three_rows[..2] and tab.texts(chosen) == ["Telling 2"]

  choose_telling(tab, 1)
  tab.click("Look back: The Day")
  expect tab.texts(headline) == ["The Wrong Door"] and tab.is_visible("the Docks 9")
  expect tab.is_visible("Endings found: 2 of 13") and tab.texts(listed) == three_rows[..2]
}

test "an earlier season opens as it did, outlasts a reload, and its tests are paid for again" {
  set_time_limit(120s)
  tab = open_save(save_of(three_roads[..2]))
  choose_telling(tab, 1)
  tab.click("Decide again: Season 5")
  for _ in 0..2 {
    expect tab.texts(css(".bulletin .kicker")) == ["Observed: warm ice"]
    expect tab.name_of(css("#scene")).contains("through 9,500 of")
    expect tab.texts(css(".masthead p")) == ["Season 5 of 10", "7 pearls"]
    expect tab.texts(endorsed) == ["The Solid Roof"] and facts_in(tab) == 5
    tab.click("Tests")
    expect tab.count(css(".trial button:enabled")) == 6
    tab.click("Chronicle")
    expect tab.texts(listed) == three_rows[..2] + ["Unfinished telling"]
    expect tab.texts(chosen) == ["Unfinished telling"] and tab.count(css(".annal")) == 4
    expect tab.count(css(".chart li.right")) == 3
    tab.reload()
  }

  play(tab, [css(".cover.school-upstairs"), "Endorse the Upstairs"])
  play(tab, ["Tests", "Pay 5 pearls: Raise three ear trumpets"])
  play(tab, ["Pay 5 pearls: Signal with lamps and drums"])
  play(tab, ["Theories", "Attach an excuse", "The Neighbor is looking for somewhere to moor."])
  play(tab, ["Attach an excuse", "The Neighbor has one enormous ear."])
  play(tab, ["Stand by the Upstairs"])
  expect tab.texts(headline) == ["Hello"]
  expect tab.texts(css(".agreed")) == ["a visitor 17", "the Docks 12", "drums 10"]
  tab.click("Chronicle")
  expect tab.texts(listed) == three_rows
}

test "an unfinished telling is discarded only after asking, and a repeated one is listed once" {
  set_time_limit(120s)
  tab = open_save(save_of(three_roads))
  tab.click("Chronicle")
  tab.click("Decide again: Season 1")
  tab.click(css(".cover.school-worm"))
  tab.click("Endorse the Worm")
  saved = stored_text(tab)
  choose_telling(tab, 2)
  tab.click("Decide again: Season 10")
  tab.click("Keep playing")
  expect tab.texts(chosen) == ["Telling 2"] and stored_text(tab) == saved
  expect tab.texts(listed) == three_rows + ["Unfinished telling differs from season 1"]
  tab.click("Theories")
  expect tab.texts(endorsed) == ["The Worm"]

  tab.click("Chronicle")
  tab.click("Decide again: Season 10")
  tab.click("Discard it")
  play(tab, ["Stand by the Upstairs"])
  expect tab.texts(headline) == ["A Very Long Speech"] and tab.is_visible("Endings found: 3 of 13")
  tab.click("Chronicle")
  expect tab.texts(listed) == three_rows and tab.texts(chosen) == ["Telling 2"]
}

test "another tab follows a new telling, and a double click begins only one" {
  tab = open_game(road_to_one_short)
  other = open_tab("/")
  other.click("Chronicle")
  other.click("Look back: Season 9")
  tab.click("Chronicle")
  tab.double_click("Decide again: Season 3")
  expect tab.count(css("dialog")) == 0 and tab.is_enabled("Stand by the Solid Roof")
  expect other.texts(css(".season")) == ["Season 3 of 10"] and other.count(css(".annal")) == 2
  expect other.texts(listed) == ["Telling 1 The Wrong Door", "Unfinished telling"]
}

test "many tellings are listed a page at a time, from the page of the chosen one" {
  set_time_limit(120s)
  roads = List.filled_by(23, at => {
    List.filled(8, Decision.endorse(:roof))
      + [Decision.endorse(School.all[at / 5]), :endorse(School.all[at % 5])]
  })

  tab = open_save(save_of(roads))
  tab.resize(320, 800)
  tab.click("Chronicle")
  expect tab.texts(css(".telling b")) == ["Telling 21", "Telling 22", "Telling 23"]
  expect tab.texts(chosen) == ["Telling 23"] and not tab.overflows_horizontally(css("html"))
  tab.click(css(".tellings nav button", text: "1"))
  expect tab.texts(css(".telling b")) == List.filled_by(10, at => "Telling {at + 1}")
  expect tab.texts(css(".telling small"))
    == List.filled(4, Text("differs from season 10"))
      + List.filled(5, Text("differs from season 9"))

  // The arrow keys choose among them.
  tab.press_in(css(".telling:nth-of-type(1) input"), "space")
  tab.press("down")
  tab.click("Look back: Season 10")
  expect tab.texts(css("#banner b")) == ["Telling 2: Season 10"]
  expect tab.texts(headline) == ["The Academy backs the Great Crack"]
}

test "the button beside an ending opens the Chronicle at that ending's telling" {
  (width, height) = each((390, 800), (1280, 800))
  tab = open_save(save_of(three_roads))
  tab.resize(width, height)
  tab.press_in("Open the Chronicle", "enter")
  expect tab.texts(chosen) == ["Telling 3"] and tab.is_focused(css("#chronicle"))
  expect is_in_window(tab.bounding_box(css(".tellings")), width, height)

  choose_telling(tab, 1)
  tab.click("Look back: The Day")
  choose_telling(tab, 2)
  tab.click("Ledger")
  tab.click("Open the Chronicle")
  expect tab.texts(chosen) == ["Telling 1"]
}

test "a season can be decided again by keyboard alone" {
  tab = open_save(save_of([road_to_one_short, road_to_speech, [:endorse(:worm)]]))
  tab.press_in("Theories", "end")
  for _ in 0..5 {
    if not tab.is_focused(css(".telling:has(:checked) input")) { tab.press("tab") }
  }

  for key in ["up", "tab", "tab", "tab", "tab"] { tab.press(key) }
  expect tab.texts(chosen) == ["Telling 2"] and tab.is_focused("Decide again: Season 2")
  for key in ["enter", "escape"] { tab.press(key) }
  expect tab.is_focused("Decide again: Season 2")
  tab.press("enter")
  tab.press_in("Discard it", "enter")
  expect tab.texts(endorsed) == ["The Solid Roof"] and tab.is_focused(css("#bulletin"))
}

test "on a phone, the Chronicle and a past season's doubts are read without scrolling sideways" {
  width = each(390, 320)
  tab = open_save(save_of(three_roads))
  tab.resize(width, 800)
  choose_telling(tab, 1)
  tab.click("Look back: Season 10")
  for part in [
    "html", "[aria-label=Papers]", ".telling", ".chart", ".plot", ".annal", ".annal dd",
  ] {
    expect (part, tab.overflows_horizontally(css(part))) == (part, false)
  }

  tab.click("Scholars")
  doubts = tab.bounding_boxes(css(".reckoning"))
  expect doubts.size == 35 and doubts.all(box => 0.0 <= box.x and box.x + box.width <= F64(width))
  academy = played(road_to_one_short).academy
  for row, scholar in Scholar.all {
    expect tab.is_visible(css("tr:nth-child({row + 1}) .held.school-{academy.side(scholar).name}"))
  }

  expect not tab.overflows_horizontally(css(".register"))
  tab.scroll_by(css("#banner"), 0.0, 5000.0)
  expect is_in_window(tab.bounding_box(css("#banner")), width, 800)
}

// What comes of opening a link to a drill.
import test_tabs { BrowserTab, css, open_tab }
import ./helpers {
  is_in_window, open_game, open_on, open_page, open_save, play, save_of, set_aside_text, store_save,
  stored_save, stored_text, unreadable_text,
}
import ./rules/fixtures { road_of, road_to_hello, road_to_one_short }
import ./rules/save { Save }

with test_tabs

const endorse_upstairs = [css(".cover.school-upstairs"), "Endorse the Upstairs"]
const ear_trumpets = "Pay 5 pearls: Raise three ear trumpets"

fn expect_opening(tab: BrowserTab, season: Int, news: Str, depth: Str, pearls: Int) {
  expect tab.texts(css(".masthead p")) == ["Season {season} of 10", "{pearls} pearls"]
  expect tab.texts(css(".bulletin .kicker")) == ["Observed: {news}"]
  expect tab.name_of(css("#scene")).contains("through {depth} of")
}

fn drill_name(tab: BrowserTab) -> Text {
  tab.click("Chronicle")
  name = tab.texts(css(".sharing h2")).join("")
  tab.click("Theories")
  name
}

test "a link gives an ordinary game of its drill, which keeps its answers until the Day" {
  set_time_limit(120s)
  tab = open_page("/?drill=1782")
  expect_opening(tab, 1, "a hum", "1,900", 3)
  play(tab, endorse_upstairs)
  play(tab, ["Attach an excuse", "The Neighbor has swallowed a flute."])
  play(tab, ["Stand by the Upstairs"])
  play(tab, ["Tests", ear_trumpets])
  play(tab, ["Theories", "Attach an excuse", "The Neighbor is looking for somewhere to moor."])
  play(tab, ["Tests", "Pay 5 pearls: Signal with lamps and drums"])
  play(tab, ["Theories", "Attach an excuse", "The Neighbor has one enormous ear."])
  play(tab, ["Attach an excuse", "The Neighbor wanders, but the universe bends to match."])
  play(tab, ["Attach an excuse", "The Neighbor keeps office hours."])
  for press in ["Attach an excuse", "The Neighbor has put the kettle on.", "Chronicle"] {
    tab.click(press)
  }

  expect tab.count(css(".chart li.right")) == 0
  expect tab.texts(css(".annal button")) == List.filled(10, "Look back")

  tab.click("Wait for the Day")
  expect tab.texts(css(".bulletin h2")) == ["Hello"]
  expect tab.texts(css(".agreed")) == ["a visitor 16", "the Docks 16", "drums 13"]
  expect tab.texts(css(".telling")) == ["Telling 1 Hello"]
  expect tab.is_visible("Endings found: 1 of 13")
  expect tab.count(css(".chart li.right")) == 3 and tab.is_visible("Decide again: Season 1")

  tab.click("Play again")
  seed = stored_save(tab).seed
  for _ in 0..2 {
    expect tab.texts(css(".season")) == ["Season 1 of 10"]
    expect seed != 1782 and drill_name(tab) == "Drill {seed}"
    tab.reload()
  }
}

test "other things in the address are ignored, and aren't passed on" {
  tab = open_page("/?drill=7&from=mail")
  expect tab.address() == "/?from=mail"
  play(tab, endorse_upstairs)
  expect_opening(tab, 2, "it comes closer", "3,800", 6)
  for press in ["Tests", ear_trumpets] { tab.click(press) }
  expect tab.texts(css(".outcome")) == ["Result: loudest over the Farms"]
  for press in ["Chronicle", "Copy a link"] { tab.click(press) }
  expect tab.copied() == "https://page.test/?drill=7"
}

test "drill 0 is a drill" {
  tab = open_page("/?drill=0")
  expect drill_name(tab) == "Drill 0"
  play(tab, endorse_upstairs)
  play(tab, ["Stand by the Upstairs"])
  expect_opening(tab, 3, "it rests with the tides", "5,700", 5)
  for press in ["Tests", ear_trumpets] { tab.click(press) }
  expect tab.texts(css(".outcome")) == ["Result: loudest over Old Town"]
}

test "so is drill 4294967295" {
  tab = open_page("/?drill=4294967295")
  expect drill_name(tab) == "Drill 4294967295"
  play(tab, endorse_upstairs)
  expect tab.texts(css(".season")) == ["Season 2 of 10"]
  expect tab.texts(css(".bulletin .kicker")) == ["Observed: it rests with the tides"]
}

test "a link is saved as it opens and leaves the address, whatever else is there" {
  (address, rest) = each(
    ("/?drill=7", "/"),
    ("/?from=mail&drill=007#top", "/?from=mail#top"),
    ("/?drill=7&drill=8", "/"),
    ("/?dr%69ll=%37", "/"),
    ("/?drill=7&note=100%&odd=%FF|", "/?note=100%&odd=%FF|"),
    (`/?drill=7&odd=\`, "/"),
  )
  tab = open_page(address)
  expect stored_save(tab) == Save(7) and tab.address() == rest
}

test "over a save that can't be read, a link writes nothing until the first step" {
  tab = open_on(unreadable_text, address: "/?drill=7")
  tab.click("Dismiss")
  tab.reload()
  expect drill_name(tab) == "Drill 7" and tab.is_visible(css(".unread"))
  expect stored_text(tab) == unreadable_text

  tab.click("Stand by the Solid Roof")
  expect stored_save(tab).seed == 7 and tab.address() == "/"
  expect set_aside_text(tab) == unreadable_text
  expect tab.is_focused(css("#bulletin"))
}

test "over a save that can't be read, a link asks once another tab has begun a different drill" {
  other = open_on(unreadable_text)
  tab = open_page("/?drill=7")
  if each(false, true) { tab.click("New game") }
  other.click("Stand by the Solid Roof")
  expect tab.count(css("dialog")) == 1 and tab.address() == "/?drill=7"
  tab.click("Follow the link")
  expect stored_save(tab) == Save(7) and tab.count(css("dialog")) == 0
}

// Each has something to lose: a gazette, some seasons, a Day, or only a telling that was finished.
fn played_save() -> Save {
  var save = Save(1782)
  match each("gazette", "seasons", "day", "decided again") {
    "gazette" => save.decide(:endorse(:worm))
    "seasons" => save = save_of([road_to_one_short, road_to_hello, [:endorse(:worm)]])
    "day" => save = save_of([road_to_hello])
    else => save = save_of([road_to_hello, []])
  }

  save
}

test "a link asks before it replaces anything that was played, and a no changes nothing" {
  set_time_limit(120s)
  save = played_save()
  tab = open_save(save)
  tab.visit("/?drill=7")
  tab.reload()
  expect tab.is_visible("Follow the link") and stored_save(tab) == save
  tab.click("Keep playing")
  tab.reload()
  expect tab.count(css("dialog")) == 0 and stored_save(tab) == save
  expect drill_name(tab) == "Drill 1782"
}

test "a yes opens the linked drill at season 1, and keeps only the endings" {
  tab = open_save(save_of([road_to_one_short, road_to_hello]))
  tab.visit("/?drill=7")
  expect tab.texts(css("dialog h2")) == ["Leave this drill?"]
  expect tab.has_text(css("dialog"), "with drill 7, and lose 2 finished tellings of this one.")
  tab.click("Follow the link")
  expect_opening(tab, 1, "a hum", "1,900", 3)
  expect stored_save(tab).endings == [:wrong_door, :hello] and tab.address() == "/"

  play(tab, endorse_upstairs)
  tab.reload()
  expect_opening(tab, 2, "it comes closer", "3,800", 6)
  tab.click("Chronicle")
  expect tab.texts(css(".telling")) == ["Unfinished telling"]
  expect tab.count(css(".chart li.right")) == 0 and tab.texts(css(".annal button")) == ["Look back"]
}

test "a game in which nothing has been played gives way without a question" {
  var save = save_of([road_to_hello])
  save.start_over(5)
  tab = open_save(save)
  tab.visit("/?drill=7")
  expect tab.count(css("dialog")) == 0 and drill_name(tab) == "Drill 7" and tab.address() == "/"
  expect stored_save(tab).seed == 7 and stored_save(tab).endings == [:hello]
}

test "a link to the drill that's being played comes back to that game" {
  set_time_limit(120s)
  save = played_save()
  tab = open_save(save)
  screen = tab.screen()
  tab.visit("/?drill=1782")
  expect tab.screen() == screen and stored_save(tab) == save and tab.address() == "/"
}

test "a yes to a link doesn't discard what another tab has played since the question" {
  is_heard = each(true, false)
  tab = open_game([:endorse(:worm)])
  tab.visit("/?drill=7")
  expect tab.texts(css("dialog h2")) == ["Abandon this game?"]
  newer = Save(1782, decisions: List.filled(3, :endorse(:worm)))
  store_save(tab, newer, is_heard: is_heard)
  if not is_heard { tab.click("Follow the link") }
  expect stored_save(tab) == newer and tab.texts(css(".season")) == ["Season 4 of 10"]

  expect tab.count(css("dialog")) == 1 and tab.is_focused("Keep playing")
  expect tab.address() == "/?drill=7"
  tab.click("Follow the link")
  expect stored_save(tab) == Save(7) and tab.count(css("dialog")) == 0
}

test "when two tabs ask about two links, a yes to one leaves the other waiting" {
  tab = open_game([:endorse(:worm)])
  (first, second) = (open_tab("/?drill=7"), open_tab("/?drill=8"))
  expect first.is_visible("Follow the link")
  second.click("Follow the link")
  expect first.has_text(css("dialog"), "You are playing drill 8,")
  first.click("Keep playing")
  for shown in [tab, first, second] {
    expect shown.count(css("dialog")) == 0 and drill_name(shown) == "Drill 8"
  }

  first.reload()
  expect stored_save(first) == Save(8)
}

test "a link waits while the game is finished in another tab, and then counts that telling" {
  first = open_game(List.filled(9, :endorse(:worm)))
  second = open_page("/?drill=7")
  expect second.texts(css("dialog h2")) == ["Abandon this game?"]
  play(first, ["Stand by the Worm"])
  expect second.texts(css("dialog h2")) == ["Leave this drill?"] and second.address() == "/?drill=7"
  expect second.has_text(css("dialog"), "with drill 7, and lose 1 finished telling of this one.")

  finished = stored_save(first)
  if each(true, false) {
    second.click("Follow the link")
    expect_opening(second, 1, "a hum", "1,900", 3)
    expect drill_name(second) == "Drill 7" and stored_save(second).endings == [:rear_guard]
    expect first.is_visible("Another tab has started drill 7.")
  } else {
    second.click("Keep playing")
    expect stored_save(second) == finished
  }

  expect second.count(css("dialog")) == 0 and second.address() == "/"
}

test "a link that has asked waits even over an unplayed game, until its drill is started" {
  first = open_save(save_of([road_of(:worm)]))
  (second, third) = (open_page("/?drill=7"), open_page("/?drill=7"))
  first.click("Play again")
  dealt = stored_save(first).seed
  expect dealt != 1782 and dealt != 7 and drill_name(first) == "Drill {dealt}"
  for tab in [second, third] {
    expect tab.texts(css("dialog h2")) == ["Abandon this game?"] and tab.address() == "/?drill=7"
    expect tab.has_text(css("dialog"), "You are playing drill {dealt},")
    expect tab.has_text(css("dialog"), "with drill 7. The endings")
  }

  second.click("Follow the link")
  expect third.count(css("dialog")) == 0 and third.address() == "/"
  expect drill_name(third) == "Drill 7"
}

test "a reload opens a waiting link anew, so a game that's unplayed by then gives way to it" {
  first = open_save(save_of([road_of(:worm)]))
  second = open_page("/?drill=7")
  first.click("Play again")
  expect second.is_visible("Follow the link")

  second.reload()
  expect second.count(css("dialog")) == 0 and second.address() == "/"
  expect drill_name(second) == "Drill 7" and second.count(css(".notices .alert")) == 0
  expect first.texts(css(".notices p")) == ["Another tab has started drill 7."]
  expect stored_save(first).endings == [:rear_guard]
}

test "the browser's Back and Forward don't follow a link a second time" {
  tab = open_game([:endorse(:worm)])
  tab.visit("/?drill=7")
  tab.click("Follow the link")
  play(tab, ["Stand by the Solid Roof"])
  saved = stored_text(tab)
  for is_back in [true, false] {
    if is_back { tab.back() } else { tab.forward() }
    expect tab.count(css("dialog")) == 0 and stored_text(tab) == saved
    expect tab.texts(css(".season")) == ["Season 2 of 10"] and drill_name(tab) == "Drill 7"
  }
}

test "on a phone, the question about a link is answered by keyboard" {
  tab = open_game([:endorse(:worm)])
  tab.resize(320, 640)
  tab.visit("/?drill=4294967295")
  tab.press("escape")
  expect tab.count(css("dialog")) == 0 and stored_save(tab).seed == 1782

  tab.visit("/?drill=4294967295")
  expect is_in_window(tab.bounding_box(css("dialog")), 320, 640)
  expect not tab.overflows_horizontally(css("dialog")) and tab.is_focused("Keep playing")
  tab.press_in("Follow the link", "enter")
  expect stored_save(tab) == Save(4_294_967_295) and tab.is_focused(css("#bulletin"))
}

test "two players who follow one link and decide alike see the same, whatever they played before" {
  set_time_limit(120s)
  veteran = open_save(save_of([road_to_one_short, [:endorse(:worm)]]))
  veteran.visit("/?drill=3000000000")
  veteran.click("Follow the link")
  newcomer = open_page("/?drill=3000000000", browser: "friend")
  for _ in 1..=10 {
    for press in ["Stand by the Solid Roof", css(".bulletin .primary")] {
      expect veteran.screen() == newcomer.screen()
      for tab in [veteran, newcomer] { tab.click(press) }
    }
  }

  // Only the endings that they have found differ.
  told = css(".bulletin :is(h2, .story, .log, dd), .agreed")
  expect veteran.texts(told) == newcomer.texts(told) and veteran.is_visible("Play again")
}

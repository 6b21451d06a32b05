// What comes of opening a link to a drill.
import json
import test_tabs { BrowserTab, css, open_blank_tab }
import ./helpers { open_link, play }
import ./rules/save { Save }

with test_tabs

const endorse_upstairs = [css(".cover.school-upstairs"), "Endorse the Upstairs"]
const ear_trumpets = "Pay 5 pearls: Raise three ear trumpets"

fn expect_opening(tab: BrowserTab, season: Int, news: Str, depth: Str, pearls: Int) {
  expect tab.texts(css(".masthead p")) == ["Season {season} of 10", "{pearls} pearls"]
  expect tab.texts(css(".bulletin .kicker")) == ["Observed: {news}"]
  expect tab.name_of(css("#scene")).contains("through {depth} of")
}

fn drill_name(tab: BrowserTab) -> Text {
  tab.click("Chronicle")
  name = tab.texts(css(".sharing h2")).join("")
  tab.click("Theories")
  name
}

fn stored_save(tab: BrowserTab) -> Save { json.decode<Save>(tab.stored(:local, "ceiling") else "") }

test "a link gives an ordinary game of its drill, which keeps its answers until the Day" {
  set_time_limit(120s)
  tab = open_link("/?drill=1782")
  expect_opening(tab, 1, "a hum", "1,900", 3)
  play(tab, endorse_upstairs)
  play(tab, ["Attach an excuse", "The Neighbor has swallowed a flute."])
  play(tab, ["Stand by the Upstairs"])
  play(tab, ["Tests", ear_trumpets])
  play(tab, ["Theories", "Attach an excuse", "The Neighbor is looking for somewhere to moor."])
  play(tab, ["Tests", "Pay 5 pearls: Signal with lamps and drums"])
  play(tab, ["Theories", "Attach an excuse", "The Neighbor has one enormous ear."])
  play(tab, ["Attach an excuse", "The Neighbor wanders, but the universe bends to match."])
  play(tab, ["Attach an excuse", "The Neighbor keeps office hours."])
  for press in ["Attach an excuse", "The Neighbor has put the kettle on.", "Chronicle"] {
    tab.click(press)
  }

  expect tab.count(css(".chart li.right")) == 0
  expect tab.texts(css(".annal button")) == List.filled(10, "Look back")

  tab.click("Wait for the Day")
  expect tab.texts(css(".bulletin h2")) == ["Hello"]
  expect tab.texts(css(".agreed")) == ["a visitor 16", "the Docks 16", "drums 13"]
  expect tab.texts(css(".telling")) == ["Telling 1 Hello"]
  expect tab.is_visible("Endings found: 1 of 13")
  expect tab.count(css(".chart li.right")) == 3 and tab.is_visible("Decide again: Season 1")

  tab.click("Play again")
  seed = stored_save(tab).seed
  for _ in 0..2 {
    expect tab.texts(css(".season")) == ["Season 1 of 10"]
    expect seed != 1782 and drill_name(tab) == "Drill {seed}"
    tab.reload()
  }
}

test "other things in the address are ignored, and aren't passed on" {
  tab = open_link("/?drill=7&from=mail")
  expect tab.address() == "/?from=mail"
  play(tab, endorse_upstairs)
  expect_opening(tab, 2, "it comes closer", "3,800", 6)
  for press in ["Tests", ear_trumpets] { tab.click(press) }
  expect tab.texts(css(".outcome")) == ["Result: loudest over the Farms"]
  for press in ["Chronicle", "Copy a link"] { tab.click(press) }
  expect tab.copied() == "https://page.test/?drill=7"
}

test "drill 0 is a drill" {
  tab = open_link("/?drill=0")
  expect drill_name(tab) == "Drill 0"
  play(tab, endorse_upstairs)
  play(tab, ["Stand by the Upstairs"])
  expect_opening(tab, 3, "it rests with the tides", "5,700", 5)
  for press in ["Tests", ear_trumpets] { tab.click(press) }
  expect tab.texts(css(".outcome")) == ["Result: loudest over Old Town"]
}

test "so is drill 4294967295" {
  tab = open_link("/?drill=4294967295")
  expect drill_name(tab) == "Drill 4294967295"
  play(tab, endorse_upstairs)
  expect tab.texts(css(".season")) == ["Season 2 of 10"]
  expect tab.texts(css(".bulletin .kicker")) == ["Observed: it rests with the tides"]
}

test "a link is saved as it opens and leaves the address, whatever else is there" {
  (address, rest) = each(
    ("/?drill=7", "/"),
    ("/?from=mail&drill=007#top", "/?from=mail#top"),
    ("/?drill=7&drill=8", "/"),
    ("/?dr%69ll=%37", "/"),
    ("/?drill=7&note=100%&odd=%FF|", "/?note=100%&odd=%FF|"),
    (`/?drill=7&odd=\`, "/"),
  )
  tab = open_link(address)
  expect stored_save(tab) == Save(7) and tab.address() == rest
}

test "over a save that can't be read, a link writes nothing until the first step" {
  tab = open_blank_tab()
  tab.store(:local, "ceiling", "the roof is solid")
  tab.visit("/?drill=7")
  tab.click("Dismiss")
  tab.reload()
  expect drill_name(tab) == "Drill 7" and tab.is_visible(css(".unread"))
  expect tab.stored(:local, "ceiling") == "the roof is solid"

  tab.click("Stand by the Solid Roof")
  expect stored_save(tab).seed == 7 and tab.address() == "/"
  expect tab.stored(:local, "ceiling.unread") == "the roof is solid"
  expect tab.is_focused(css("#bulletin"))
}

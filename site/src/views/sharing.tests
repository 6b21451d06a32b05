import test_tabs { css }
import ../helpers { open_game, save_key, stored_text }
import ../rules/fixtures { road_to_hello }

with test_tabs

// A test's browser never refuses the clipboard, so test/refused_clipboard.py has that case.

const plain_link = "https://page.test/?drill=1782"
const drill_name = css(".sharing h2")

test "the Chronicle names the drill and copies its link, which changes nothing" {
  tab = open_game()
  saved = stored_text(tab)
  tab.click("Chronicle")
  expect tab.texts(drill_name) == ["Drill 1782"] and not tab.is_visible("Link copied")
  tab.click("Copy a link")
  expect tab.copied() == plain_link and tab.is_visible("Link copied")
  expect stored_text(tab) == saved and tab.stored_keys(:local) == [save_key]
  expect tab.count(css(".sharing code")) == 0 and tab.address() == "/"
}

test "the link is the same while looking back, and in a later telling" {
  tab = open_game(road_to_hello)
  saved = stored_text(tab)
  tab.click("Chronicle")
  tab.click("Look back: Season 2")
  tab.click("Copy a link")
  expect tab.copied() == plain_link and stored_text(tab) == saved
  expect tab.texts(css("#banner b")) == ["Telling 1: Season 2"]

  tab.click("Decide again: Season 5")
  tab.set_clipboard("")
  tab.click("Chronicle")
  tab.click("Copy a link")
  expect tab.copied() == plain_link
}

test "the link leaves out the rest of the address" {
  tab = open_game()
  tab.visit("/?from=mail#top")
  tab.click("Chronicle")
  tab.click("Copy a link")
  expect tab.copied() == plain_link
}

test "a new drill isn't said to have been copied" {
  tab = open_game(road_to_hello)
  tab.click("Chronicle")
  tab.click("Copy a link")
  tab.click("Play again")
  tab.click("Chronicle")
  expect tab.texts(drill_name) != ["Drill 1782"] and not tab.is_visible("Link copied")
}

test "on a phone, the longest link is copied by keyboard alone, without scrolling sideways" {
  tab = open_game(seed: 4_294_967_295)
  tab.resize(320, 800)
  tab.press_in("Theories", "end")
  for _ in 0..3 {
    if not tab.is_focused("Copy a link") { tab.press("tab") }
  }

  tab.press("enter")
  expect tab.copied() == "https://page.test/?drill=4294967295" and tab.is_visible("Link copied")
  expect tab.is_focused("Copy a link") and not tab.overflows_horizontally(css("html"))
}

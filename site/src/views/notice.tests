import json
import test_tabs { css, open_tab, wait }
import ../helpers {
  is_in_window, open_game, open_on, open_page, open_save, save_key, set_aside_text, store_save,
  store_text, stored_save, stored_text, unreadable_text,
}
import ../rules/save { Save }

with test_tabs

const notice = css(".unread")
const bad_link = "That link doesn't name a drill."
const new_drill = css(".new-drill p")

test "a save that can't be read is told of at each opening, until a step moves it aside" {
  tab = open_on(unreadable_text)
  expect tab.texts(css(".unread p"))
    == ["Your saved game couldn't be read, so this is a new game. The old save has been kept."]
  expect tab.texts(css(".season")) == ["Season 1 of 10"]

  tab.click("Dismiss")
  expect not tab.is_visible(notice)
  expect stored_text(tab) == unreadable_text and tab.stored_keys(:local) == [save_key]
  tab.reload()
  expect tab.is_visible(notice)

  tab.click("Stand by the Solid Roof")
  expect not tab.is_visible(notice) and set_aside_text(tab) == unreadable_text
  drill = tab.name_of(css("#scene"))
  tab.reload()
  expect tab.is_visible("The Academy backs the Solid Roof") and tab.name_of(css("#scene")) == drill
  expect not tab.is_visible(notice)
}

test "any kind of unreadable save gets the notice" {
  text = each(
    "",
    "null",
    `{"seed":1782,"decis`,
    `{"seed":1782,"decisions":[{"bribe":"worm"}]}`,
    `{"seed":1782,"endings":["a_newer_ending"]}`,
  )
  tab = open_on(text)
  expect tab.is_visible(notice) and stored_text(tab) == text
}

test "a first visit and a readable save get no notice" {
  first = open_tab("/")
  expect first.is_visible("Stand by the Solid Roof") and not first.is_visible(notice)
  first.reload()
  expect not first.is_visible(notice)
  expect not open_game([:endorse(:worm)]).is_visible(notice)
}

test "the notice outlasts time and reading, and goes with any step, even one that isn't saved" {
  set_time_limit(120s)
  presses = each<List<Text>>(
    ["Stand by the Solid Roof"],
    ["Attach an excuse", "The Roof has swallowed a flute."],
    ["Tests", "Pay 3 pearls: Listen for a heartbeat"],
    ["New game", "Start again"],
  )
  tab = open_on(unreadable_text, width: 390)
  tab.set_storage_full(each(false, true))
  wait(15s)
  for press in ["Ledger", "Theories", "New game", "Keep playing"] + presses {
    expect tab.is_visible(notice)
    tab.click(press)
  }

  expect not tab.is_visible(notice)
  expect stored_text(tab) == unreadable_text or set_aside_text(tab) == unreadable_text
}

test "the notice is in sight on any screen, wherever the page is scrolled to" {
  (width, height) = each((390, 800), (360, 640), (740, 360), (1280, 800))
  tab = open_on(unreadable_text, width: width, height: height)
  expect is_in_window(tab.bounding_box(notice), width, height)
  tab.scroll_by(css(".bulletin"), 0.0, 5000.0)
  tab.reload()
  expect is_in_window(tab.bounding_box(notice), width, height)
}

test "the notice goes when the player takes a step in another tab" {
  tab = open_on(unreadable_text)
  other = open_tab("/")
  other.click("Dismiss")
  expect tab.is_visible(notice)
  other.click("Stand by the Solid Roof")
  expect tab.is_visible("The Academy backs the Solid Roof") and not tab.is_visible(notice)
}

test "a game that stays on the screen when its save goes bad isn't called a new one" {
  tab = open_game([:endorse(:worm)])
  store_text(tab, unreadable_text)
  expect tab.texts(css(".season")) == ["Season 2 of 10"] and not tab.is_visible(notice)
}

test "a bad link gives a drill dealt at random, and a notice until it's dismissed or a step" {
  set_time_limit(120s)
  value = each("4294967296", "-1", "17x", "")
  dealt = stored_text(open_page("/?drill={value}", browser: "other"))
  tab = open_page("/?drill={value}")
  expect tab.is_visible(bad_link) and tab.texts(css(".season")) == ["Season 1 of 10"]
  expect stored_text(tab) is some(text) and text != dealt
  tab.click(each("Dismiss", "Stand by the Solid Roof"))
  expect not tab.is_visible(bad_link)
  tab.reload()
  expect not tab.is_visible(bad_link)
}

test "however oddly a bad link is written, its notice can be dismissed" {
  tab = open_page(
    "/?" + each("drill", "drill=%", "drill=%FF", "drill=+7", `drill=7\`, "drill=&drill=7")
  )
  expect tab.is_visible(bad_link)
  tab.press_in("Dismiss", "enter")
  expect not tab.is_visible(bad_link) and tab.address() == "/"
}

test "a good link, or an address with none, gets no notice" {
  expect not open_page(each("/?drill=0", "/?from=mail", "/?drills=x", "/#drill=x"))
    .is_visible(bad_link)
}

test "a bad link leaves a saved game alone, and its notice stays in reach until a step in any tab" {
  (width, height) = each((320, 640), (1280, 800))
  var save = Save(1782, decisions: [:endorse(:worm)])
  save.decide(:endorse(:worm))
  tab = open_save(save)
  tab.resize(width, height)
  tab.visit("/?drill=x")
  for press in ["Chronicle", "Copy a link", "Look back: Season 1"] { tab.click(press) }
  tab.scroll_by(css(".bulletin"), 0.0, 5000.0)
  box = tab.bounding_box(css(".bad-link"))
  expect is_in_window(box, width, height) and not box.overlaps(tab.bounding_box(css("#banner")))
  expect not tab.overflows_horizontally(css("html"))
  expect stored_text(tab) == json.encode(save)

  // Chromium won't point at a button that's covered.
  tab.hover("Dismiss")
  open_tab("/").click("Next season")
  expect not tab.is_visible(bad_link)
}

test "a bad link and an unreadable save each have their own notice" {
  tab = open_on(unreadable_text, width: 390)
  tab.visit("/?drill=x")
  tab.scroll_by(css(".bulletin"), 0.0, 5000.0)
  expect not tab.bounding_box(notice).overlaps(tab.bounding_box(css(".bad-link")))
  tab.click(css(".bad-link button"))
  expect tab.is_visible(notice) and not tab.is_visible(bad_link)
  expect stored_text(tab) == unreadable_text
}

test "a tab says which drill another has started, until it's dismissed or any tab takes a step" {
  first = open_page("/?drill=7")
  second = open_page("/?drill=8")
  for tab in [first, second] {
    tab.click("Chronicle")
    expect tab.count(css("dialog")) == 0 and tab.texts(css(".sharing h2")) == ["Drill 8"]
  }

  expect first.texts(new_drill) == ["Another tab has started drill 8."]
  expect not second.is_visible(new_drill)

  third = open_page("/?drill=9")
  for tab in [first, second] {
    expect tab.texts(new_drill) == ["Another tab has started drill 9."]
  }

  saved = stored_text(first)
  first.click("Dismiss")
  expect not first.is_visible(new_drill) and second.is_visible(new_drill)
  expect stored_text(first) == saved

  for press in [css(".cover.school-upstairs"), "Endorse the Upstairs"] { third.click(press) }
  for tab in [first, second, third] { expect tab.count(css(".notices .alert")) == 0 }
}

test "Play again and New game are told of in the other tab, and only a step there ends that" {
  tab = open_game(List.filled(10, :endorse(:worm)))
  other = open_page("/")
  for press in each<List<Text>>(["Play again"], ["New game", "Start again"]) { other.click(press) }
  expect not other.is_visible(new_drill)

  other.reload()
  for press in ["Chronicle", "Theories", "New game", "Keep playing"] { other.click(press) }
  tab.hide()
  tab.show()
  expect tab.texts(new_drill) == ["Another tab has started drill {stored_save(tab).seed}."]
  other.click("Stand by the Solid Roof")
  expect not tab.is_visible(new_drill)
}

test "a bad link's notice gives way to that of another tab's new drill" {
  first = open_game([:endorse(:worm)])
  second = open_page("/?drill=seven")
  expect second.texts(css(".notices p")) == [bad_link]
  for press in ["New game", "Start again"] { first.click(press) }
  expect second.texts(css(".notices p"))
    == ["Another tab has started drill {stored_save(first).seed}."]
  expect second.address() == "/" and first.count(css(".notices .alert")) == 0
}

test "a frozen tab says that the drill has changed as it catches up, in sight on a phone" {
  tab = open_game()
  tab.resize(320, 640)
  newer = Save(4_294_967_295, decisions: [:endorse(:roof)])
  store_save(tab, newer, is_heard: false)
  tab.click("Stand by the Solid Roof")
  expect tab.texts(new_drill) == ["Another tab has started drill 4294967295."]
  expect is_in_window(tab.bounding_box(css(".new-drill")), 320, 640)
  expect not tab.overflows_horizontally(css("html")) and stored_save(tab) == newer
  tab.click("Stand by the Solid Roof")
  expect not tab.is_visible(new_drill)
}

test "clearing the storage isn't put down to another tab" {
  tab = open_game([:endorse(:worm)])
  store_text(tab, none)
  expect tab.texts(css(".season")) == ["Season 1 of 10"] and not tab.is_visible(new_drill)
}

import test_tabs { css }
import ../helpers { open_game }

with test_tabs

test "the rules open and close" {
  tab = open_game()
  tab.click("How to play")
  expect tab.has_text(
    css("dialog"),
    "You get 1 pearl a season, and 2 more if your theory foresaw the news.",
  )
  tab.click("To the Academy")
  expect tab.count(css("dialog")) == 0
}

test "on a phone, the rules open at their beginning" {
  tab = open_game()
  tab.resize(360, 640)
  tab.click("How to play")
  expect tab.bounding_box(css("dialog h2")).y >= 0.0
}

test "the rules explain the Chronicle" {
  tab = open_game()
  tab.click("How to play")
  expect tab.texts(css("dialog h3")).has("The Chronicle")
  expect tab.has_text(css("dialog"), "you can decide again from any season, against the same drill")
}

test "the rules say how to send a drill" {
  tab = open_game()
  tab.click("How to play")
  expect tab.has_text(css("dialog"), "Copy a link to send a friend your drill.")
}

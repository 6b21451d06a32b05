import test_tabs { css }
import ../helpers { open_game }

with test_tabs

test "on a phone, the rules open at their beginning" {
  tab = open_game()
  tab.resize(360, 640)
  tab.click("How to play")
  expect tab.bounding_box(css("dialog h2")).y >= 0.0
}

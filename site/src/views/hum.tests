import test_tabs
import ../helpers { open_game }

with test_tabs

test "the hum is off until it's asked for, and can be turned off again" {
  tab = open_game()
  expect tab.attribute("Hear the hum", "aria-pressed") == "false"
  tab.click("Hear the hum")
  expect tab.attribute("Hear the hum", "aria-pressed") == "true"
  tab.click("Hear the hum")
  expect tab.attribute("Hear the hum", "aria-pressed") == "false"
}

import test_tabs { css }
import ../helpers { open_game }

with test_tabs

test "a scholar's doubts are shown with their working" {
  // The patched Roof fits both facts. The Crack and the Upstairs are wrong about the pitch, and the
  // Worm is silent on it. The Provost has praised the Roof, and insulted the Upstairs.
  tab = open_game([:patch(:roof, :flute)])
  tab.click("Scholars")
  expect tab.texts(css("tbody tr:first-child td")) == [
    "Provost Nautilus facts ×2, patches ×1, words ×4",
    "1 holds 0 + 1 + 0",
    "8 4 + 0 + 4",
    "6 2 + 0 + 4",
    "4 0 + 0 + 4",
    "12 4 + 0 + 8",
  ]
}

test "those who are shown as tempted leave, and the covers then count them" {
  tab = open_game()
  expect tab.name_of(css(".school-roof > .followers")) == "7 scholars"
  tab.click("Scholars")
  expect tab.count(css(".held.school-roof")) == 7
  expect (tab.count(css(".tempting")), tab.count(css(".tempting.school-crack"))) == (5, 2)

  tab.click("Theories")
  tab.click(css(".cover.school-worm"))
  tab.click("Endorse the Worm")
  expect tab.name_of(css(".school-roof > .followers")) == "2 scholars"
  expect tab.name_of(css(".school-crack > .followers")) == "2 scholars"
  tab.click("Scholars")
  expect (tab.count(css(".tempting")), tab.count(css(".held.school-crack"))) == (0, 2)
}

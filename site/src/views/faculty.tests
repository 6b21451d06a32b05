import test_tabs { css }
import ../helpers { open_game }
import ../rules/fixtures { road_to_every_fact }

with test_tabs

test "a scholar's doubts are shown with their working" {
  // The patched Roof fits both facts. The Crack and the Upstairs are wrong about the pitch, and the
  // Worm is silent on it. The Provost has praised the Roof, and insulted the Upstairs.
  tab = open_game([:patch(:roof, :flute)])
  tab.click("Scholars")
  expect tab.texts(css("tbody tr:first-child td")) == [
    "Provost Nautilus facts ×2, patches ×1, words ×4",
    "1 holds 0 + 1 + 0",
    "8 4 + 0 + 4",
    "6 2 + 0 + 4",
    "4 0 + 0 + 4",
    "12 4 + 0 + 8",
  ]
}

test "those who are shown as tempted leave, and the covers then count them" {
  tab = open_game()
  expect tab.name_of(css(".school-roof > .followers")) == "7 scholars"
  tab.click("Scholars")
  expect tab.count(css(".held.school-roof")) == 7
  expect (tab.count(css(".tempting")), tab.count(css(".tempting.school-crack"))) == (5, 2)

  tab.click("Theories")
  tab.click(css(".cover.school-worm"))
  tab.click("Endorse the Worm")
  expect tab.name_of(css(".school-roof > .followers")) == "2 scholars"
  expect tab.name_of(css(".school-crack > .followers")) == "2 scholars"
  tab.click("Scholars")
  expect (tab.count(css(".tempting")), tab.count(css(".held.school-crack"))) == (0, 2)
}

// The widths are on both sides of each change in the layout.
test "at any width, all five doubts of each scholar can be read, with whose they are" {
  tab = open_game(road_to_every_fact)
  tab.click("Scholars")
  for width in [320, 360, 390, 480, 639, 640, 641, 740, 767, 768, 769, 992, 993, 1100, 1280] {
    tab.resize(width, 800)
    for part in ["html", ".register", ".register td"] {
      expect (width, part, tab.overflows_horizontally(css(part))) == (width, part, false)
    }

    expect (tab.texts(css(".reckoning")).size, tab.texts(css(".held")).size) == (35, 7)

    // A theory is named either above its column or beside each doubt.
    (headers, labels) = (tab.texts(css("thead th")), tab.texts(css("tbody .theory")))
    titles = School.all.map(school => Text(school.title))
    if labels.is_empty() {
      expect headers[1..] == titles and tab.bounding_box(css("thead")).height > 20.0
    } else {
      expect labels == List.filled(7, titles).flat_map(row => row)
    }
  }
}

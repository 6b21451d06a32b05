import test_tabs { BrowserTab, css, wait }
import ../helpers { open_game }

with test_tabs

const red = (168, 44, 34)
const cloth = (239, 199, 106)
const brass = (227, 185, 85)

// The point is measured from the middle of the diagram, which is 400 units wide.
fn color(tab: BrowserTab, x: F64, y: F64) -> (Int, Int, Int) {
  scale = tab.bounding_box(css(".diagram")).width / 400.0
  found = tab.color_at(css(".diagram"), (200.0 + x) * scale, (200.0 + y) * scale)
  (found.r, found.g, found.b)
}

test "a diagram crosses out a conflict, and a patch sprouts without hiding it" {
  tab = open_game()
  wait(2s)
  expect color(tab, 70.6, -70.6) == red
  expect color(tab, 100.0, -115.0) != brass
  expect tab.texts(css("figcaption"))
    == ["The universe, with 0 patches. Conflicts: 1 open, 0 excused."]

  tab.click("Attach an excuse")
  tab.click("The Roof has swallowed a flute.")
  wait(5s)
  expect color(tab, 57.0, -59.5) == cloth
  expect color(tab, 100.0, -115.0) == brass
  expect tab.texts(css("figcaption"))
    == ["The universe, with 1 patch. Conflicts: 0 open, 1 excused."]
}

test "a theory that fits has no cross" {
  tab = open_game()
  tab.click(css(".cover.school-crack"))
  wait(2s)
  expect color(tab, 70.6, -70.6) != red
  expect tab.name_of(css(".diagram")) == "The universe, according to the Great Crack"
}

test "being wrong about the pitch earns a cross, and being silent on it doesn't" {
  tab = open_game([:endorse(:worm)])
  wait(2s)
  expect color(tab, 15.6, 98.7) != red
  tab.click(css(".cover.school-upstairs"))
  wait(2s)
  expect color(tab, 15.6, 98.7) == red
}

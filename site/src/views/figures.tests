import math { pi }
import test_tabs { BrowserTab, css, wait }
import ../helpers { open_game }
import ../rules/fixtures { played, road_to_every_fact }
import ../rules/theory { Verdict }

with test_tabs

const red = (168, 44, 34)
const cloth = (239, 199, 106)
const brass = (227, 185, 85)

// The point is measured from the middle of the diagram, which is 400 units wide.
fn color(tab: BrowserTab, x: F64, y: F64) -> (Int, Int, Int) {
  scale = tab.bounding_box(css(".diagram")).width / 400.0
  found = tab.color_at(css(".diagram"), (200.0 + x) * scale, (200.0 + y) * scale)
  (found.r, found.g, found.b)
}

test "a diagram crosses out a conflict, and a patch sprouts without hiding it" {
  tab = open_game()
  wait(2s)
  expect color(tab, 70.6, -70.6) == red
  expect color(tab, 85.0, -97.75) != brass
  expect tab.texts(css("figcaption"))
    == ["The universe, with 0 patches. Conflicts: 1 open, 0 excused."]

  tab.click("Attach an excuse")
  tab.click("The Roof has swallowed a flute.")
  wait(5s)
  expect color(tab, 48.45, -50.6) == cloth
  expect color(tab, 85.0, -97.75) == brass
  expect tab.texts(css("figcaption"))
    == ["The universe, with 1 patch. Conflicts: 0 open, 1 excused."]
}

test "a theory that fits has no cross" {
  tab = open_game()
  tab.click(css(".cover.school-crack"))
  wait(2s)
  expect color(tab, 70.6, -70.6) != red
  expect tab.name_of(css(".diagram")) == "The universe, according to the Great Crack"
}

test "being wrong about the pitch earns a cross, and being silent on it doesn't" {
  tab = open_game([:endorse(:worm)])
  wait(2s)
  expect color(tab, 15.6, 98.7) != red
  tab.click(css(".cover.school-upstairs"))
  wait(2s)
  expect color(tab, 15.6, 98.7) == red
}

// Reads a fact's mark off the ring of ice. An excused one is a thin cross, with cloth around it.
fn mark_of(tab: BrowserTab, fact_index: Int, has_patches: Bool) -> Verdict? {
  zoom = if has_patches { 0.85 } else { 1.35 }
  angle = pi * (0.25 + 0.1 * F64(fact_index * 7 % 16))
  (x, y) = (74.0 * zoom * angle.sin(), -74.0 * zoom * angle.cos())
  middle = color(tab, x, y)
  is_crossed = middle.0 > middle.1 + 60
  if is_crossed and color(tab, x, y + 6.0 * zoom) == cloth { return :excused }
  if middle == red { :conflict } else { none }
}

test "with all sixteen facts in, each diagram has a mark for every conflict and no other" {
  set_time_limit(120s)
  academy = played(road_to_every_fact).academy
  tab = open_game(road_to_every_fact)
  for school in School.all {
    tab.click(css(".cover.school-{school.name}"))
    wait(8s)
    theory = academy.theory(school)
    for at, fact in academy.findings() {
      verdict = theory.verdict(fact)
      expected: Verdict? = if verdict is :excused | :conflict { verdict } else { none }
      expect (school, fact, mark_of(tab, at, not theory.patches.is_empty()))
        == (school, fact, expected)
    }
  }
}

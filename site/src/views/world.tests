import test_tabs { BoundingBox, BrowserTab, TestColor, css, wait }
import ../helpers { choose_telling, is_in_window, open_game, open_save, save_of, store_save }
import ../rules/fixtures { road_to, road_to_every_fact, road_to_hello }
import ../rules/game { Decision }
import ../rules/save { Save }

with test_tabs

const canvas = css("#scene")

// Whether the probe's orange tip is at this point, given in shares of the picture's size.
fn has_probe_at(tab: BrowserTab, across: F64, down: F64) -> Bool {
  box = tab.bounding_box(canvas)
  color = tab.color_at(canvas, box.width * across, box.height * down - 5.0)
  (color.r, color.g, color.b) == (255, 122, 26)
}

test "the drill is drawn above its district, at its depth, whatever is believed" {
  for belief in [Decision.endorse(:roof), Decision.endorse(:upstairs)] {
    tab = open_game(List.filled(4, belief))
    wait(5s)
    expect tab.name_of(canvas)
      == "The drill is through 9,500 of 19,000 meters of ice, above the Docks."

    // The ice runs from 14% of the way down to 46%, and the drill is halfway through it.
    expect has_probe_at(tab, 5.0 / 6.0, 0.3)
    expect not has_probe_at(tab, 0.5, 0.3) and not has_probe_at(tab, 5.0 / 6.0, 0.34)
    tab.close()
  }
}

// The color of a ward's plinth. The picture is 600 units wide in this window.
fn plinth(tab: BrowserTab, ward: Int) -> (Int, Int, Int) {
  box = tab.bounding_box(canvas)
  rise = if ward % 2 == 0 { 115.0 } else { 37.0 }
  color =
    tab.color_at(canvas, box.width * F64(ward + 1) / 13.1, box.height - rise * box.width / 600.0)
  (color.r, color.g, color.b)
}

const slate = (157, 180, 196)
const violet = (180, 151, 232)
const coral = (244, 128, 106)
const gold = (240, 192, 76)

test "each ward is drawn as built for what it expects" {
  tab = open_game([:endorse(:worm)])
  wait(5s)
  for ward in 0..12 {
    expect plinth(tab, ward) == if ward is 2 | 5 { coral } else { slate }
  }
}

test "the umbrellas that the gazette announces are drawn" {
  tab = open_game()
  tab.click("Tests")
  tab.click("Pay 3 pearls: Ask it politely to stop")
  wait(5s)
  for ward in 0..12 {
    expect plinth(tab, ward) == if ward == 5 { violet } else { slate }
  }
}

test "a ward that got temples in one season may be ordinary housing in the next" {
  tab = open_game([:endorse(:roof)])
  for temple in [5, 2] {
    tab.click("Stand by the Solid Roof")
    wait(5s)
    for ward in 0..12 {
      expect plinth(tab, ward) == if ward == temple { gold } else { slate }
    }

    tab.click("Next season")
  }
}

test "a city that stood by the Solid Roof ends with one ward of harpoon towers" {
  // The last season's building is done before the Day, whose lights would tint the plinths.
  tab = open_game(List.filled(9, :endorse(:roof)))
  tab.click("Stand by the Solid Roof")
  wait(5s)
  plinths = List.filled_by(12, ward => plinth(tab, ward))
  expect (plinths.count(color => color == coral), plinths.count(color => color == slate)) == (1, 11)
}

test "on the Day, the probe hangs in the sea below its district" {
  tab = open_game(List.filled(10, :endorse(:worm)))
  wait(15s)
  expect tab.name_of(canvas)
    == "The drill is through 19,000 of 19,000 meters of ice, above the Docks."

  // It comes to rest 74 units below the Roof.
  box = tab.bounding_box(canvas)
  expect has_probe_at(tab, 5.0 / 6.0, 0.46 + 74.0 * box.width / 600.0 / box.height)
}

test "the wards' beams light up the place that they expect, and not the drill's" {
  tab = open_game(List.filled(6, :endorse(:worm)))
  wait(5s)
  box = tab.bounding_box(canvas)
  reds = [1.0, 3.0, 5.0].map(
    sixths => tab.color_at(canvas, box.width * sixths / 6.0, box.height * 0.46 + 20.0).r
  )
  expect reds[0] > reds[1] + 50 and reds[0] > reds[2] + 50
}

test "the drill is drawn at each season's depth, above any district" {
  set_time_limit(120s)

  // Each has a seed, how far across its district is, and how many tenths of the ice are drilled.
  (seed, across, tenths) = each(
    (u32(7), 1.0 / 6.0, [1, 2, 3, 4, 4, 5, 6, 7, 8, 9]),
    (u32(2), 3.0 / 6.0, [1, 2, 3, 4, 5, 6, 6, 7, 8, 9]),
  )

  tab = open_game(seed: seed)
  for tenth in tenths {
    wait(4s)
    down = 0.14 + 0.032 * F64(tenth)
    expect has_probe_at(tab, across, down) and not has_probe_at(tab, across, down + 0.032)
    expect tab.name_of(canvas).contains("through {(1900 * tenth).with_commas()} of")
    tab.click("Stand by the Solid Roof")
    tab.click(css(".bulletin .primary"))
  }
}

// Has another tab leave this game in the storage, while this one is hidden and draws no frames.
fn come_back_to(tab: BrowserTab, save: Save) {
  tab.hide()
  store_save(tab, save)
  tab.show()
}

// Whether the top of the fence's middle picket is drawn, above a probe that has come to rest.
fn has_fence_at(tab: BrowserTab, across: F64) -> Bool {
  box = tab.bounding_box(canvas)
  color = tab.color_at(canvas, box.width * across, box.height * 0.46 + 30.0 * box.width / 600.0)
  (color.r, color.g, color.b) == (223, 232, 238)
}

test "one game's fence isn't drawn around the next game's trophy" {
  tab = open_game(road_to(:fence))
  wait(15s)
  expect has_fence_at(tab, 5.0 / 6.0)
  come_back_to(tab, Save(7, decisions: List.filled(10, :endorse(:worm))))
  wait(15s)
  expect tab.texts(css(".bulletin h2")) == ["The Trophy"]
  expect not has_fence_at(tab, 1.0 / 6.0)
}

// The colors down the line of a drill above the Farms, and across the sea where it comes to rest.
fn cross_section(tab: BrowserTab) -> List<TestColor> {
  box = tab.bounding_box(canvas)
  down = List.filled_by(30, at => (box.width / 6.0, box.height * F64(at) / 30.0))
  across = List.filled_by(30, at => (box.width * F64(at) / 90.0, box.height * 0.46 + 40.0))
  (down + across).map(((x, y)) => tab.color_at(canvas, x, y))
}

test "a game is drawn the same, whatever game the tab had before" {
  set_time_limit(120s)
  earlier = each(road_to(:hello), road_to(:fence), road_to_every_fact)

  // A new game is looked at while it's still moving, and the Day once it has come to rest.
  (seasons, delay) = each((0, 1s), (10, 15s))
  decisions = List.filled(seasons, Decision.endorse(:crack))
  fresh = open_game(decisions, seed: 7)
  wait(delay)
  expected = cross_section(fresh)
  fresh.close()

  tab = open_game(earlier)
  wait(5s)
  come_back_to(tab, Save(7, decisions: decisions))

  // The notice of the new drill takes some of the picture's height.
  tab.click("Dismiss")
  wait(delay)
  expect cross_section(tab) == expected
}

test "looking back from the Day draws that evening's drill and wards, and no fence" {
  tab = open_game(road_to(:fence))
  wait(15s)
  expect has_fence_at(tab, 5.0 / 6.0)
  tab.click("Chronicle")
  tab.click("Look back: Season 2")
  wait(1s)
  expect has_probe_at(tab, 5.0 / 6.0, 0.14 + 0.032 * 2.0) and not has_fence_at(tab, 5.0 / 6.0)
  wait(4s)
  for ward in 0..12 {
    expect plinth(tab, ward) == if ward == 5 { gold } else { slate }
  }
}

test "going straight from one telling's Day to another's draws each one's own ending" {
  set_time_limit(120s)
  tab = open_save(save_of([road_to(:fence), road_to(:trophy)]))
  wait(15s)
  expect not has_fence_at(tab, 5.0 / 6.0)
  choose_telling(tab, 1)
  tab.click("Look back: The Day")
  wait(15s)
  expect has_fence_at(tab, 5.0 / 6.0)
  tab.click("Back to the present")
  wait(15s)
  expect not has_fence_at(tab, 5.0 / 6.0)
}

// Whether the window shows all of the city, and this part of the gazette below it. The tallest
// buildings reach 200 units up the picture.
fn shows_city_and(tab: BrowserTab, part: Str, width: Int, height: Int) -> Bool {
  (picture, words) = (tab.bounding_box(canvas), tab.bounding_box(part))
  rise = 200.0 * min(picture.width / 600.0, picture.height / 640.0)
  bottom = picture.y + picture.height
  is_in_window(BoundingBox { ..picture, y: bottom - rise, height: rise }, width, height)
    and is_in_window(words, width, height)
    and bottom <= words.y
}

test "on a phone, the rebuilt city is in sight with the gazette" {
  tab = open_game(road_to_hello[..2].map(decision => decision))
  tab.resize(390, 800)
  tab.click("Stand by the Upstairs")
  expect shows_city_and(tab, css(".bulletin"), 390, 800)
}

// The first season's gazettes are the longest, and may not fit below the city.
test "on any small screen, any kind of decision shows the city until the gazette has been read" {
  set_time_limit(120s)
  (width, height) = each((390, 800), (360, 640), (740, 360), (820, 1180))
  presses = each<List<Text>>(
    [css(".cover.school-worm"), "Endorse the Worm"],
    ["Attach an excuse", "The Roof has swallowed a flute."],
    ["Tests", "Pay 3 pearls: Listen for a heartbeat"],
  )
  tab = open_game()
  tab.resize(width, height)
  for press in presses { tab.click(press) }
  expect shows_city_and(tab, css(".bulletin h2"), width, height)
  expect shows_city_and(tab, "Next season", width, height)

  works = tab.bounding_box(css(".works"))
  tab.scroll_by(css(".bulletin h2"), 0.0, max(works.y + works.height + 10.0 - F64(height), 0.0))
  expect shows_city_and(tab, css(".works"), width, height)

  // The next season has the whole screen again.
  tab.click("Next season")
  expect is_in_window(tab.bounding_box(css(".bulletin h2")), width, height)
  tab.click("Ledger")
  tab.scroll_by(css(".bulletin h2"), 0.0, 2000.0)
  expect tab.bounding_box(canvas).y + tab.bounding_box(canvas).height
    == tab.bounding_box(css(".expectations")).y
}

// The page as a whole. Each part of it has its own tests, beside its code.
import test_tabs { css }
import ./helpers { open_game, open_page, open_save, save_of }
import ./rules/fixtures { road_to_hello, road_to_one_short }

with test_tabs

test "the README's example runs as shown" {
  tab = open_page("/?drill=1782")
  expect tab.texts(css(".bulletin h2")) == ["The Roof is humming"]
  for press in [css(".cover strong", text: "The Worm"), "Endorse the Worm"] { tab.click(press) }
  expect tab.texts(css(".bulletin h2")) == ["The Academy backs the Worm"]
  expect tab.texts(css(".bulletin p")).last() == "Heeding the Worm, 2 wards build harpoon towers."
  expect tab.texts(css(".count-arrival li"))[..2] == ["nothing 12", "a beast 3"]
  tab.click("Next season")
  expect tab.texts(css(".season")) == ["Season 2 of 10"]
}

test "every paper fits a phone" {
  tab = open_game(road_to_hello[..8].map(decision => decision))
  tab.resize(360, 740)
  for paper in ["Theories", "Tests", "Ledger", "Scholars", "Pamphlets", "Chronicle"] {
    tab.click(paper)
    expect not tab.overflows_horizontally(css("html"))
    expect not tab.overflows_horizontally(css("[aria-label=Papers]"))
  }
}

test "in a small window, every dialog opens with its heading in sight" {
  (width, height) = each((360, 640), (740, 360))
  tab = open_game(road_to_hello[..8].map(decision => decision))
  tab.resize(width, height)
  for button in ["How to play", "Attach an excuse", "New game"] {
    tab.click(button)
    (frame, heading) = (tab.bounding_box(css("dialog")), tab.bounding_box(css("dialog h2")))
    expect 0.0 <= frame.y <= heading.y and heading.y + heading.height <= F64(height)
    tab.press("escape")
  }
}

test "nothing breaks under random clicks" {
  set_time_limit(120s)
  open_game().run_random_steps(60)
}

test "nothing breaks under random clicks in the Chronicle" {
  set_time_limit(120s)
  tab = open_save(save_of([road_to_one_short, road_to_hello]))
  tab.click("Chronicle")
  tab.click("Look back: Season 6")
  tab.run_random_steps(60)
}

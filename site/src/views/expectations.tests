import test_tabs { css }
import ../helpers { open_game }
import ../rules/fixtures { played, road_of }
import ../rules/game { Decision }

with test_tabs

test "at first everyone expects nothing, nowhere in particular" {
  tab = open_game()
  expect tab.texts(css(".expectations li")) == ["nothing 19", "no idea 19", "no idea 19"]
  expect tab.texts(css(".agreed")) == ["nothing 19"]
}

test "wards and scholars are counted together, with the largest share first" {
  // Two wards and the Colonel are for the Worm. The Crack has two scholars, and the Singer and the
  // Upstairs have one each.
  tab = open_game([:endorse(:worm)])
  expect tab.texts(css(".count-arrival li"))
    == ["nothing 12", "a beast 3", "a collapse 2", "a god 1", "a visitor 1"]
  expect tab.texts(css(".count-place li")) == ["the Farms 3", "Old Town 1", "no idea 15"]
  expect tab.texts(css(".agreed")) == ["nothing 12"]
  expect (tab.count(css(".count-place i")), tab.count(css(".count-place i.for-farms"))) == (19, 3)
}

test "a signal is counted only for those who have learned it" {
  decisions: List<Decision> = [:endorse(:singer), :run(:hail), :patch(:singer, :ear)]
  game = played(decisions)
  drummers =
    game.city.wards.count(ward => ward.greeting == :drums) + game.academy.followers(:singer).size
  expect open_game(decisions).texts(css(".count-greeting li"))
    == ["drums {drummers}", "no idea {19 - drummers}"]
}

test "each bar has a pip for every voice, and ten voices are just enough to agree" {
  tab = open_game(road_of(:crack, List.filled(8, Decision.endorse(:worm))))
  expect tab.texts(css(".expectations h2 small"))
    == ["12 wards and 7 scholars. It takes 10 to agree."]
  for question in ["arrival", "place", "greeting"] {
    expect tab.count(css(".count-{question} i")) == 19
  }

  for (pips, count) in [
    (".count-arrival i.for-beast", 16),
    (".count-arrival i.for-god", 3),
    (".count-place i.for-farms", 10),
    (".count-place i.for-town", 3),
    (".count-place i:not([class])", 6),
    (".count-greeting i:not([class])", 19),
  ] {
    expect (pips, tab.count(css(pips))) == (pips, count)
  }

  expect tab.texts(css(".agreed")) == ["a beast 16", "the Farms 10"]
}

test "each bar has a gap after its tenth pip, whether or not that one is filled" {
  tab = open_game([:endorse(:worm)])
  for question in ["arrival", "place", "greeting"] {
    pips = tab.bounding_boxes(css(".count-{question} i"))
    gaps = List.filled_by(18, at => (pips[at + 1].x - pips[at].x - pips[at].width).round())
    expect gaps == List.filled(9, 2.0) + [9.0] + List.filled(8, 2.0)
  }
}

import test_tabs { css }
import ../helpers { open_game }
import ../rules/fixtures { played }
import ../rules/game { Decision }

with test_tabs

test "at first everyone expects nothing, nowhere in particular" {
  tab = open_game()
  expect tab.texts(css(".expectations li")) == ["nothing 19", "no idea 19", "no idea 19"]
  expect tab.texts(css(".agreed")) == ["nothing 19"]
}

test "wards and scholars are counted together, with the largest share first" {
  // Two wards and the Colonel are for the Worm. The Crack has two scholars, and the Singer and the
  // Upstairs have one each.
  tab = open_game([:endorse(:worm)])
  expect tab.texts(css(".count-arrival li"))
    == ["nothing 12", "a beast 3", "a collapse 2", "a god 1", "a visitor 1"]
  expect tab.texts(css(".count-place li")) == ["the Farms 3", "Old Town 1", "no idea 15"]
  expect tab.texts(css(".agreed")) == ["nothing 12"]
  expect (tab.count(css(".count-place i")), tab.count(css(".count-place i.for-farms"))) == (19, 3)
}

test "a signal is counted only for those who have learned it" {
  decisions: List<Decision> = [:endorse(:singer), :run(:hail), :patch(:singer, :ear)]
  game = played(decisions)
  drummers =
    game.city.wards.count(ward => ward.greeting == :drums) + game.academy.followers(:singer).size
  expect open_game(decisions).texts(css(".count-greeting li"))
    == ["drums {drummers}", "no idea {19 - drummers}"]
}

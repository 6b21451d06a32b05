import ../rules/drill { Drill, last_season }
import ../rules/fixtures { Whim, decision_for }
import ../rules/forecast { District }
import ../rules/theory { School }

const numbers: List<Text> = [
  "nobody", "one", "two", "three", "four", "five", "six", "seven", "eight", "nine",
]

// How many the story says were at the drill's place, if it says.
fn number_told(story: Str, site: District) -> Int? {
  (_, some(rest)) = story.cut_text("{site.text}, where ") else return none
  rest.words().list().filter_map(word => numbers.find(word)).first()
}

// The game stands by one school, apart from a few whims.
fn day_after(seed: u32, favorite: School, whims: [Whim?]) -> Game {
  var game = Game(Drill.from_seed(seed))
  for whim in whims {
    game.decide(decision_for(whim else :endorse(favorite), game))
    game.go_on()
  }

  game
}

// The Upstairs leads to "The Wrong Door".
test "a story's number for a place is the count's, and only The Wrong Door gives one" (
  seed: u32,
  school: School,
  whims: [Whim?; last_season],
) {
  set_time_limit(120s)
  for favorite in [school, :upstairs] {
    game = day_after(seed, favorite, whims)
    site = game.drill.site
    counted = Count.of(game).voices.count(voice => voice.place == site)
    story = epilogue_of(game).story
    if outcome(game) == :wrong_door {
      expect number_told(story, site) == counted
      expect story.contains("too few") == (counted > 0)
    } else {
      expect number_told(story, site) is none
    }
  }
}

// The Worm leads to "The Rear Guard".
test "a story names the drill's place, and any other only for an army that has agreed on it" (
  seed: u32,
  school: School,
  whims: [Whim?; last_season],
) {
  set_time_limit(120s)
  for favorite in [school, :worm] {
    game = day_after(seed, favorite, whims)
    (story, has_army) = (epilogue_of(game).story, outcome(game) == :rear_guard)
    agreed =
      District.all.filter(place => Count.of(game).voices.count(voice => voice.place == place) >= 10)
    for place in District.all {
      is_faced = has_army and agreed.has(place)
      expect story.contains("toward {place.text}.") == is_faced
      expect story.contains(place.text) == (is_faced or place == game.drill.site)
    }

    expect story.contains("several directions") == (has_army and agreed.is_empty())
  }
}

test "any number that is too few is told in good grammar" {
  expect waiting_text(0) == "nobody has thought to wait"
  expect waiting_text(1) == "only one has thought to wait, which is too few to be noticed"
  for count in 2..=9 {
    expect waiting_text(count)
      == "only {numbers[count]} have thought to wait, which is too few to be noticed"
  }
}

import ../rules/drill { Drill, last_season }
import ../rules/ending { voices }
import ../rules/fixtures { Whim, decision_for }
import ../rules/forecast { District }
import ../rules/theory { School }

const numbers: List<Text> = [
  "nobody", "one", "two", "three", "four", "five", "six", "seven", "eight", "nine",
]

// How many the story says were at the drill's place, if it says.
fn number_told(story: Str, site: District) -> Int? {
  (_, some(rest)) = story.cut_text("{site.text}, where ") else return none
  rest.words().list().filter_map(word => numbers.find(word)).first()
}

// Each game stands by one school, apart from a few whims. The Upstairs leads to "The Wrong Door".
test "a story's number for a place is the count's, and only The Wrong Door gives one" (
  seed: u32,
  school: School,
  whims: [Whim?; last_season],
) {
  set_time_limit(120s)
  for favorite in [school, :upstairs] {
    var game = Game(Drill.from_seed(seed))
    for whim in whims {
      game.decide(decision_for(whim else :endorse(favorite), game))
      game.go_on()
    }

    site = game.drill.site
    counted = voices(game).count(voice => voice.place == site)
    story = epilogue_of(game).story
    if outcome(game) == :wrong_door {
      expect number_told(story, site) == counted
      expect story.contains("too few") == (counted > 0)
    } else {
      expect number_told(story, site) is none
    }
  }
}

test "any number that is too few is told in good grammar" {
  expect waiting_text(0) == "nobody has thought to wait"
  expect waiting_text(1) == "only one has thought to wait, which is too few to be noticed"
  for count in 2..=9 {
    expect waiting_text(count)
      == "only {numbers[count]} have thought to wait, which is too few to be noticed"
  }
}

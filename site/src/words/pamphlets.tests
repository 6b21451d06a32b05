import ../rules/drill { Drill }
import ../rules/fixtures { played }
import ../rules/game { Decision }

test "a defense quotes the patch that its author made" {
  academy = played([:endorse(:worm)]).academy
  defense = Pamphlet { author: :nautilus, genre: :defense, school: :roof, season: 1 }
  expect academy.press.has(defense)
  expect excerpt_of(defense, academy) == Excerpt {
    title: "In Defense of the Solid Roof",
    quote: "There is no difficulty here. The Roof is only clearing its throat.",
  }
}

test "every pamphlet of a whole game has words" (seed: u32, schools: [School; 10]) {
  set_time_limit(120s)
  academy =
    played(schools.map(school => Decision.endorse(school)), drill: Drill.from_seed(seed)).academy
  expect academy.press.all(pamphlet => not excerpt_of(pamphlet, academy).quote.is_blank())
}

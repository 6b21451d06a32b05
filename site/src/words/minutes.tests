import ../rules/drill { Drill }
import ../rules/ending { voices }
import ../rules/scholars { Doubt }

fn reason(new_doubt: Doubt) -> Text {
  old_doubt = Doubt { facts: 6, patches: 6, words: 6 }
  reason_for(Defection { scholar: :krill, from: :roof, to: :worm, old_doubt, new_doubt })
}

test "a defection is put down to the weight that fell furthest" {
  expect reason(Doubt { facts: 0, patches: 3, words: 8 })
    == "Doubt falls from 18 to 11: fewer unexplained facts."
  expect reason(Doubt { facts: 9, patches: 1, words: 4 })
    == "Doubt falls from 18 to 14: fewer patches."
  expect reason(Doubt { facts: 3, patches: 6, words: 2 })
    == "Doubt falls from 18 to 11: fewer words to eat."
}

fn builders_line(game: Game) -> Text {
  :adjourned(minutes) = game.stage else panic("the season should be over")
  works_text(minutes.works, game.academy)
}

// The builders' line in season 1, and the voices for nothing, a collapse, a beast, a god and a
// visitor.
fn opening(seed: u32, decision: Decision) -> (Text, List<Int>) {
  var game = Game(Drill.from_seed(seed))
  game.decide(decision)
  count = Arrival.all.map(arrival => voices(game).count(voice => voice.arrival == arrival))
  (builders_line(game), count)
}

test "the first season's building is the same in any new game" (seed: u32) {
  expect opening(seed, :run(:prayer))
    == ("Heeding the Great Crack, 1 ward builds public umbrellas.", [13, 6, 0, 0, 0])
  expect opening(seed, :endorse(:crack))
    == ("Heeding the Great Crack, 3 wards build public umbrellas.", [11, 5, 1, 1, 1])
  expect opening(seed, :endorse(:roof))
    == ("The builders have nothing to do, since every ward is ready.", [14, 2, 1, 1, 1])
}

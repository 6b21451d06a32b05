import ../rules/drill { Drill, Season, last_season }
import ../rules/ending { voices }
import ../rules/fixtures { played }
import ../rules/forecast { Forecast }
import ../rules/scholars { Doubt }
import ../rules/theory { School }

fn reason(new_doubt: Doubt) -> Text {
  old_doubt = Doubt { facts: 6, patches: 6, words: 6 }
  reason_for(Defection { scholar: :krill, from: :roof, to: :worm, old_doubt, new_doubt })
}

test "a defection is put down to the weight that fell furthest" {
  expect reason(Doubt { facts: 0, patches: 3, words: 8 })
    == "Doubt falls from 18 to 11: fewer unexplained facts."
  expect reason(Doubt { facts: 9, patches: 1, words: 4 })
    == "Doubt falls from 18 to 14: fewer patches."
  expect reason(Doubt { facts: 3, patches: 6, words: 2 })
    == "Doubt falls from 18 to 11: fewer words to eat."
}

test "an excuse's story leaves out what a scholar's patch overruled in the same season" {
  var game = played([:endorse(:crack), :endorse(:crack)])
  game.decide(:patch(:roof, :flute))

  // The flute makes the noise narrow, and then the jack makes it wide.
  expect game.academy.theory(:roof).patches == [:throat, :flute, :jack]
  expect lead_story(:patch(:roof, :flute), game).story
    == "The diagrams are being redrawn. The theory now predicts: a hum; one steady note."
}

test "an excuse's story names just those of its consequences that the theory predicts" (
  seed: u32,
  endorsed: School,
  season: Season,
) {
  set_time_limit(120s)
  start = played(List.filled(season - 1, Decision.endorse(endorsed)), drill: Drill.from_seed(seed))
  for school in School.all {
    for excuse in start.academy.theory(school).excuses(start.academy.findings()) {
      var game = copy start
      game.decide(:patch(school, excuse))
      story = lead_story(:patch(school, excuse), game).story
      for finding in excuse.implies {
        expect story.contains(finding.text) == game.academy.theory(school).predicts(finding)
      }
    }
  }
}

fn builders_line(game: Game) -> Text {
  :adjourned(minutes) = game.stage else panic("the season should be over")
  works_text(minutes.works, game.academy)
}

// The builders' line in season 1, and the voices for nothing, a collapse, a beast, a god and a
// visitor.
fn opening(seed: u32, decision: Decision) -> (Text, List<Int>) {
  var game = Game(Drill.from_seed(seed))
  game.decide(decision)
  count = Arrival.all.map(arrival => voices(game).count(voice => voice.arrival == arrival))
  (builders_line(game), count)
}

test "the first season's building is the same in any new game" (seed: u32) {
  expect opening(seed, :run(:prayer))
    == ("Heeding the Great Crack, 1 ward builds public umbrellas.", [13, 6, 0, 0, 0])
  expect opening(seed, :endorse(:crack))
    == ("Heeding the Great Crack, 3 wards build public umbrellas.", [11, 5, 1, 1, 1])
  expect opening(seed, :endorse(:roof))
    == ("The builders have nothing to do, since every ward is ready.", [14, 2, 1, 1, 1])
}

// How many wards the builders' line says have built for the school.
fn announced(line: Str, school: School) -> Int {
  (_, some(rest)) = line.cut_text("Heeding {name_of(school)}, ") else return 0
  rest.cut(' ').0.to_int() else panic("a number of wards should follow")
}

test "the wards that change in a season are those that the builders' line announces" (
  seed: u32,
  decisions: [Decision; last_season],
) {
  set_time_limit(120s)
  var game = Game(Drill.from_seed(seed))
  for decision in decisions {
    before = copy game.city.wards
    game.decide(
      if game.refusal(decision) is none { decision } else { :endorse(game.academy.endorsed) }
    )
    line = builders_line(game)
    promised = School.all.flat_map(
      school => List.filled(announced(line, school), game.academy.forecast(school))
    )

    game.go_on()
    var built = List<Forecast>()
    for ward, forecast in game.city.wards {
      if forecast != before[ward] { built.push(forecast) }
    }

    expect built.size == promised.size
    for forecast in built {
      expect built.count(it => it == forecast) == promised.count(it => it == forecast)
    }
  }
}

import ./academy { Fact }
import ./drill { Drill, last_season }
import ./findings { Finding }
import ./fixtures { Whim, decision_for }
import ./game { Game }
import ./scholars { Doubt, Pamphlet }

fn knowing(findings: [Finding]) -> Academy {
  var academy = Academy()
  for finding in findings { academy.record(Fact { finding, season: 1 }) }
  academy
}

test "the hum sends scholars to the theories of their youth, but the proud stay" {
  var academy = knowing([:hum])
  defections = hold(edit academy, 1)
  expect Scholar.all.map(scholar => academy.side(scholar))
    == [:roof, :roof, :worm, :singer, :crack, :crack, :upstairs]
  expect defections.first() == Defection {
    scholar: :urchin,
    from: :roof,
    to: :worm,
    old_doubt: Doubt { facts: 4, patches: 0, words: 2 },
    new_doubt: Doubt { facts: 0, patches: 0, words: 2 },
  }

  expect academy.press.has(Pamphlet {
    author: :urchin,
    genre: :conversion(:roof),
    school: :worm,
    season: 1,
  })
}

test "signing an endorsement holds scholars who would have left" {
  var academy = knowing([:hum])
  academy.endorse(:roof, 1)
  academy.endorse(:roof, 1)
  _ = hold(edit academy, 1)
  expect academy.followers(:roof) == [:nautilus, :limpet, :urchin, :whelk]
}

test "a school patches itself once it has lost the seal, and not before" {
  var academy = knowing([:hum])
  _ = hold(edit academy, 1)
  expect academy.patches == []
  academy.endorse(:worm, 2)
  _ = hold(edit academy, 2)
  expect academy.patches == [Patch { school: :roof, excuse: :throat, season: 2, author: :nautilus }]
}

test "no school patches itself two seasons running" {
  var academy = knowing([:hum, :closer, :narrow, :metal])
  academy.endorse(:upstairs, 1)
  for season in 1..=3 { _ = hold(edit academy, season) }
  expect academy.patches.filter(patch => patch.school == :roof).map(patch => patch.season) == [1, 3]
}

test "the season's insult goes to the largest rival" {
  var academy = knowing([:hum])
  _ = hold(edit academy, 2)
  expect academy.press.last()
    == Pamphlet { author: :elver, genre: :insult, school: :roof, season: 2 }
}

test "after a debate, nobody wants to move again" (
  findings: [Finding; 16],
  endorsed: School,
  season: u8,
) {
  var academy = knowing(findings)
  academy.endorse(endorsed, season)
  _ = hold(edit academy, season)
  expect Scholar.all.all(scholar => academy.leaning(scholar) == academy.side(scholar))
}

// Of all the patches that would lessen the doubt of a school's proudest follower, the one on the
// school with the most conflicts, and then the one that lessens it most. Ties go by table order.
fn plain_defense(academy: Academy, season: Int) -> Patch? {
  var ranked = List<((Int, Int, Int), Patch)>()
  for school in School.all {
    is_resting = academy.patches.any(
      patch => patch.school == school and patch.author is not none and patch.season == season - 1
    )
    if school == academy.endorsed or is_resting { continue }
    followers = Scholar.all.filter(scholar => academy.side(scholar) == school)
    author = followers.min_by(scholar => (-scholar.pride, Int(scholar))) else continue
    for excuse in academy.theory(school).excuses(academy.findings()) {
      patch = Patch { school, excuse, season, author }
      var patched = copy academy
      patched.attach(patch)
      doubt = patched.doubt(author, school).total()
      if doubt < academy.doubt(author, school).total() {
        ranked.push(((-academy.standing(school).conflicts, Int(school), doubt), patch))
      }
    }
  }

  ranked.min_by(entry => entry.0).map(entry => entry.1)
}

// The new pamphlets of a debate, which say who patched, who moved and who was insulted.
fn plain_debate(start: Academy, season: Int) -> List<Pamphlet> {
  var academy = copy start
  if plain_defense(academy, season) is some(patch) and patch.author is some(author) {
    academy.attach(patch)
    academy.publish(author, :defense, patch.school, season)
  }

  var printed: List<Pamphlet> = academy.press[start.press.size..], sides = List<School>()
  for author in Scholar.all {
    held = start.side(author)
    school = School.all.sorted_by(
      school => (academy.doubt(author, school).total(), school != held, Int(school))
    )[0]
    sides.push(school)
    if school != held {
      printed.push(Pamphlet { author, genre: :conversion(held), school, season })
    }
  }

  turns: List<Scholar> = [:whelk, :elver, :urchin, :cuttle, :limpet, :krill, :nautilus]
  author = turns[(season - 1) % 7]
  rivals = School.all.filter(school => school != sides[Int(author)])
  school = rivals.sorted_by(rival => (-sides.count(side => side == rival), Int(rival)))[0]
  printed + [Pamphlet { author, genre: :insult, school, season }]
}

test "each debate of a game agrees with a plain model" (seed: u32, whims: [Whim; last_season]) {
  set_time_limit(120s)
  var game = Game(Drill.from_seed(seed))
  for whim in whims {
    decision = decision_for(whim, game)
    var decided = copy game.academy
    season = game.season
    match decision {
      :endorse(school) => decided.endorse(school, season)
      :patch(school, excuse) => decided.attach(Patch { school, excuse, season })
      :run(trial) => decided.record(Fact { finding: game.drill.answer(trial.question), season })
    }

    game.decide(decision)
    expect game.academy.press == decided.press + plain_debate(decided, season)
    expect game.academy.patches
      == if plain_defense(decided, season) is some(patch) {
        decided.patches + [patch]
      } else {
        decided.patches
      }

    game.go_on()
  }
}

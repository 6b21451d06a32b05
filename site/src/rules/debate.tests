import ./academy { Fact }
import ./findings { Finding }
import ./scholars { Doubt, Pamphlet }

fn knowing(findings: [Finding]) -> Academy {
  var academy = Academy()
  for finding in findings { academy.record(Fact { finding, season: 1 }) }
  academy
}

test "the hum sends scholars to the theories of their youth, but the proud stay" {
  var academy = knowing([:hum])
  defections = hold(edit academy, 1)
  expect Scholar.all.map(scholar => academy.side(scholar))
    == [:roof, :roof, :worm, :singer, :crack, :crack, :upstairs]
  expect defections.first() == Defection {
    scholar: :urchin,
    from: :roof,
    to: :worm,
    old_doubt: Doubt { facts: 4, patches: 0, words: 2 },
    new_doubt: Doubt { facts: 0, patches: 0, words: 2 },
  }

  expect academy.press.has(Pamphlet {
    author: :urchin,
    genre: :conversion(:roof),
    school: :worm,
    season: 1,
  })
}

test "signing an endorsement holds scholars who would have left" {
  var academy = knowing([:hum])
  academy.endorse(:roof, 1)
  academy.endorse(:roof, 1)
  _ = hold(edit academy, 1)
  expect academy.followers(:roof) == [:nautilus, :limpet, :urchin, :whelk]
}

test "a school patches itself once it has lost the seal, and not before" {
  var academy = knowing([:hum])
  _ = hold(edit academy, 1)
  expect academy.patches == []
  academy.endorse(:worm, 2)
  _ = hold(edit academy, 2)
  expect academy.patches == [Patch { school: :roof, excuse: :throat, season: 2, author: :nautilus }]
}

test "no school patches itself two seasons running" {
  var academy = knowing([:hum, :closer, :narrow, :metal])
  academy.endorse(:upstairs, 1)
  for season in 1..=3 { _ = hold(edit academy, season) }
  expect academy.patches.filter(patch => patch.school == :roof).map(patch => patch.season) == [1, 3]
}

test "the season's insult goes to the largest rival" {
  var academy = knowing([:hum])
  _ = hold(edit academy, 2)
  expect academy.press.last()
    == Pamphlet { author: :elver, genre: :insult, school: :roof, season: 2 }
}

test "after a debate, nobody wants to move again" (
  findings: [Finding; 16],
  endorsed: School,
  season: u8,
) {
  var academy = knowing(findings)
  academy.endorse(endorsed, season)
  _ = hold(edit academy, season)
  expect Scholar.all.all(scholar => academy.leaning(scholar) == academy.side(scholar))
}

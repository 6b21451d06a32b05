fn standing(
  school: School,
  conflicts: Size = 0,
  silences: Size = 0,
  patches: Size = 0,
) -> Standing {
  Standing { school, conflicts, silences, patches }
}

test "doubt weighs unexplained facts, patches and the scholar's own words" {
  shaky = standing(:upstairs, conflicts: 2, silences: 1, patches: 3)
  expect Scholar.nautilus.doubt(shaky, early_works) == Doubt { facts: 10, patches: 3, words: 8 }
  expect Scholar.cuttle.doubt(shaky, early_works) == Doubt { facts: 20, patches: 6, words: 1 }
}

test "an insult rules out one school, and any other pamphlet rules out the rest" {
  insult = Pamphlet { author: :krill, genre: :insult, school: :worm }
  expect School.all.filter(school => insult.embarrasses(school)) == [:worm]
  for genre in [Genre.defense, Genre.signature, Genre.conversion(:roof)] {
    praise = Pamphlet { ..insult, genre }
    expect School.all.filter(school => not praise.embarrasses(school)) == [:worm]
  }
}

test "pride keeps a scholar where the facts alone would not" {
  held = standing(:roof, conflicts: 1)
  rivals = [standing(:worm)]
  expect Scholar.nautilus.choose(held, rivals, []).school == :worm
  expect Scholar.nautilus.choose(held, rivals, early_works).school == :roof
}

test "patches drive off a scholar with taste" {
  held = standing(:worm, patches: 1)
  rivals = [standing(:crack, silences: 1)]
  expect Scholar.whelk.choose(held, rivals, []).school == :crack
  expect Scholar.limpet.choose(held, rivals, []).school == :worm
}

test "a scholar stays put in a tie, or if there is nowhere to go" {
  expect Scholar.cuttle.choose(standing(:worm), [standing(:crack)], []).school == :worm
  expect Scholar.cuttle.choose(standing(:worm, conflicts: 9), [], []).school == :worm
}

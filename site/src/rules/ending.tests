import ./fixtures { plain_drill, played, road_of, road_to, road_to_hello, surveying }
import ./game { Decision }
import ./theory { School }

fn standing_by(school: School, opening: [Decision] = []) -> Ending {
  outcome(played(road_of(school, opening)))
}

test "standing by a theory brings its own ending, in the wrong place" {
  expect School.all.map(school => standing_by(school))
    == [:minutes, :lifeless, :rear_guard, :schism, :wrong_door]
}

test "a survey and a patch put the city in the right place" {
  expect School.all.map(school => standing_by(school, surveying(school)))
    == [:fence, :near_miss, :trophy, :idol, :reception]
}

test "a city that changes its mind at the last moment agrees on nothing" {
  late_convert = List.filled(7, Decision.endorse(:crack)) + [:endorse(:upstairs)]
  expect standing_by(:upstairs, late_convert) == :footnote
  expect Ending.of(Consensus { arrival: none, place: :docks, greeting: :drums }, plain_drill)
    == :symposium
}

test "the best ending can be won" { expect outcome(played(road_to_hello)) == :hello }

test "each of the thirteen endings can be reached" {
  expect Ending.all.size == 13
  expect Ending.all.map(ending => outcome(played(road_to(ending)))) == Ending.all
}

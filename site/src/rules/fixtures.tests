import ./drill { Drill, last_season }
import ./ending { Ending }
import ./game { Decision, Game, Trial }
import ./ideas { Excuse }
import ./theory { School }

// A heated drill that is heading for the Docks, and listens for drums.
pub const plain_drill = Drill {
  site: :docks,
  listens_for: :drums,
  is_heated: true,
  rests_by_clock: true,
  stall: 6,
  news: [:sound, :pitch, :motion, :rests, :warmth, :stamina, :path, :width, :debris, :wake],
}

// Plays a whole season for each decision.
pub fn played(decisions: [Decision], drill: Drill = plain_drill) -> Game {
  var game = Game(drill)
  for decision in decisions {
    game.decide(decision)
    game.go_on()
  }

  game
}

// The decisions that bring the plain drill to the best ending.
pub const road_to_hello: List<Decision> = [
  :endorse(:upstairs), :patch(:upstairs, :flute), :endorse(:upstairs), :run(:survey),
  :patch(:upstairs, :anchor), :run(:hail), :patch(:upstairs, :ear), :patch(:upstairs, :bent),
  :patch(:upstairs, :office), :patch(:upstairs, :kettle),
]

// Most generated Decisions are refused. A Whim's number picks among those that wouldn't be.
pub type Whim = endorse(School) | patch(School, u8) | run(u8)

pub fn decision_for(whim: Whim, game: Game) -> Decision {
  (choices, pick) = match whim {
    :endorse(school) => return :endorse(school)
    :patch(school, pick) => (Excuse.all.map(excuse => Decision.patch(school, excuse)), pick)
    :run(pick) => (Trial.all.map(trial => Decision.run(trial)), pick)
  }

  allowed = choices.filter(choice => game.refusal(choice) is none)
  if allowed.is_empty() {
    :endorse(game.academy.endorsed)
  } else {
    allowed[Int(pick) % allowed.size]
  }
}

// These decisions buy every test, so that the plain drill's last season has all sixteen facts.
pub const road_to_every_fact: List<Decision> = [
  :endorse(:singer), :run(:bait), :run(:prayer), :run(:pulse), :endorse(:worm), :run(:gong),
  :endorse(:upstairs), :run(:survey), :run(:hail),
]

// Has the school find out where the plain drill is.
pub fn surveying(school: School) -> List<Decision> {
  [:endorse(school), :endorse(school), :endorse(school), :run(:survey), :patch(school, :anchor)]
}

// Makes the opening decisions, and then stands by the school until the Day.
pub fn road_of(school: School, opening: [Decision] = []) -> List<Decision> {
  List.filled_by(last_season, at => opening.get(at) else :endorse(school))
}

pub fn road_to(ending: Ending) -> List<Decision> {
  match ending {
    :hello => road_to_hello
    :reception => road_of(:upstairs, surveying(:upstairs))
    :wrong_door => road_of(:upstairs)
    :trophy => road_of(:worm, surveying(:worm))
    :rear_guard => road_of(:worm)
    :idol => road_of(:singer, surveying(:singer))
    :schism => road_of(:singer)
    :near_miss => road_of(:crack, surveying(:crack))
    :lifeless => road_of(:crack)
    :fence => road_of(:roof, surveying(:roof))
    :minutes => road_of(:roof)
    :symposium => road_of(:upstairs, surveying(:roof) + [:patch(:upstairs, :anchor)])
    :footnote => road_of(:upstairs, List.filled(7, Decision.endorse(:crack)))
  }
}

// These decisions bring nine voices to the Docks, which is one too few.
pub const road_to_one_short: List<Decision> = [
  :endorse(:roof), :patch(:roof, :wheels), :endorse(:roof), :patch(:upstairs, :kettle),
  :run(:pulse), :run(:survey), :endorse(:upstairs), :patch(:upstairs, :anchor), :run(:gong),
  :patch(:worm, :attics),
]

// The first of these differs from that road only in season 10, and the second from season 5.
pub const road_to_speech: List<Decision> = road_to_one_short[..9] + [Decision.endorse(:upstairs)]

pub const late_road_to_hello: List<Decision> = road_to_one_short[..4] + [
  Decision.endorse(:upstairs), :run(:survey), :run(:hail), :patch(:upstairs, :anchor),
  :patch(:upstairs, :ear), :endorse(:upstairs),
]

pub const three_roads = [road_to_one_short, road_to_speech, late_road_to_hello]

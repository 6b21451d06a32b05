// A telling is one play of a drill. Only its decisions are kept, and its past is played again from
// them.
import ./drill { Drill, last_season }
import ./game { Decision, Game }

// The game as the next season opens, or the Day comes, after these evenings.
pub fn opening_after(drill: Drill, evenings: [Game]) -> Game {
  claim if is_play(drill, evenings) {
    result.drill == drill
      and if evenings.size < last_season {
        result.stage is :deciding and result.season == evenings.size + 1
      } else {
        result.stage is :over
      }
  }

  var game = evenings.last() else return Game(drill)
  game.go_on() catch _ { panic("an evening can be gone on from") }
  game
}

// What a decision makes of that season, or none if it's refused.
pub fn evening_after(drill: Drill, evenings: [Game], decision: Decision) -> Game? {
  claim (result is none) == (opening_after(drill, evenings).refusal(decision) is not none)
  claim if is_play(drill, evenings) and result is some(evening) {
    is_evening(evening, drill, evenings.size + 1)
  }

  var game = opening_after(drill, evenings)
  game.decide(decision) catch _ { return none }
  game
}

spec fn is_evening(game: Game, drill: Drill, season: Int) -> Bool {
  game.drill == drill and game.season == season and game.stage is :adjourned(_)
}

// They're the evenings of the first few seasons, in order, all with this drill.
pub spec fn is_play(drill: Drill, evenings: [Game]) -> Bool {
  every at, evening in evenings { is_evening(evening, drill, at + 1) }
}

// The evenings of a player who tries each of these decisions in turn.
pub spec fn evenings_of(drill: Drill, decisions: [Decision]) -> [Game] {
  claim is_play(drill, result)

  last = decisions.last() else return []
  before = evenings_of(drill, decisions[..decisions.size - 1])
  if evening_after(drill, before, last) is some(evening) { before + [evening] } else { before }
}

// Those of the decisions that aren't refused.
pub spec fn accepted(drill: Drill, decisions: [Decision]) -> [Decision] {
  claim result.size == evenings_of(drill, decisions).size

  last = decisions.last() else return []
  rest = decisions[..decisions.size - 1]
  accepted(drill, rest)
    + if evening_after(drill, evenings_of(drill, rest), last) is none { [] } else { [last] }
}

// The first few accepted decisions lead through just the first few evenings, whatever came later.
pub proof fn the_past_plays_again(drill: Drill, decisions: [Decision], seasons: Int) {
  require 0 <= seasons <= accepted(drill, decisions).size
  claim evenings_of(drill, accepted(drill, decisions)[..seasons])
    == evenings_of(drill, decisions)[..seasons]
  claim accepted(drill, accepted(drill, decisions)[..seasons])
    == accepted(drill, decisions)[..seasons]

  if decisions.size > 0 {
    rest = decisions[..decisions.size - 1]
    the_past_plays_again(drill, rest, min(seasons, accepted(drill, rest).size))
  }
}

// The decisions that weren't refused, and the game as it was just after each.
pub data Replay {
  decisions: List<Decision> = [],
  evenings: List<Game> = [],
  was_last_accepted: Bool = false,
}

pub fn Replay.of(drill: Drill, decisions: [Decision]) -> Replay {
  claim result.decisions == accepted(drill, decisions)
  claim result.evenings == evenings_of(drill, decisions)
  claim result.was_last_accepted == ends_accepted(drill, decisions)
  claim if decisions.last() is some(last) and not result.was_last_accepted {
    opening_after(drill, result.evenings).refusal(last) is not none
  }

  var replay = Replay {}
  for at, decision in decisions {
    // After each decision, the replay is that of the decisions so far.
    invariant replay.evenings == evenings_of(drill, decisions[..at])
    invariant if at > 0 and not replay.was_last_accepted {
      opening_after(drill, replay.evenings).refusal(decisions[at - 1]) is not none
    }

    outcome = evening_after(drill, replay.evenings, decision)
    replay.was_last_accepted = outcome is not none
    evening = outcome else continue
    replay.decisions.push(decision)
    replay.evenings.push(evening)
  }

  replay
}

pub spec fn ends_accepted(drill: Drill, decisions: [Decision]) -> Bool {
  decisions.last() is some(last)
    and evening_after(drill, evenings_of(drill, decisions[..decisions.size - 1]), last) is not none
}

// A telling gets its number when it's finished.
pub data Telling { drill: Drill, decisions: List<Decision>, number: Int? = none }

// The evening of each decided season, oldest first, and then the Day of a finished telling.
pub fn Telling.entries(self) -> List<Game> {
  spec played = evenings_of(@drill, @decisions)
  claim result
    == played
      + if @number is not none and played.size == last_season {
        [opening_after(@drill, played)]
      } else {
        []
      }

  evenings = Replay.of(@drill, @decisions).evenings
  if @number is none or evenings.size < last_season { return evenings }
  evenings + [opening_after(@drill, evenings)]
}

// The first season that both have decided, and decided differently.
pub fn Telling.differs_from(self, other: Telling) -> Int? {
  claim match result {
    some(season) => 1 <= season <= min(@decisions.size, other.decisions.size)
      and @decisions[season - 1] != other.decisions[season - 1]
      and every at in 0..season - 1 { @decisions[at] == other.decisions[at] }
    none => every at in 0..min(@decisions.size, other.decisions.size) {
      @decisions[at] == other.decisions[at]
    }
  }

  for at in 0..min(@decisions.size, other.decisions.size) {
    if @decisions[at] != other.decisions[at] { return at + 1 }
  }

  none
}

// The entry of a telling that's being looked at.
pub type Look { pub readonly telling: Telling, entries: List<Game>, pub readonly at: Int }
  claim 0 <= @at < @entries.size and @entries == @telling.entries()

// Returns none if the telling has no such entry.
pub fn Look.of(telling: Telling, at: Int) -> Look? {
  claim (result is not none) == (0 <= at < telling.entries().size)
  claim if result is some(look) { look.telling == telling and look.at == at }

  entries = telling.entries()
  if 0 <= at < entries.size { Look { telling, entries, at } } else { none }
}

pub fn Look.game(self) -> Game {
  claim result == @telling.entries()[@at]

  @entries[@at]
}

pub fn Look.can_move_by(self, offset: Int) -> Bool { 0 <= @at + offset < @entries.size }

pub fn Look.move_by(edit self, offset: Int) {
  claim @telling == old @telling
  claim @at == old @at + if 0 <= old @at + offset < @telling.entries().size { offset } else { 0 }

  if @can_move_by(offset) { @at += offset }
}

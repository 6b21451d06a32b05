// A saved game is its seed and the decisions of each telling. The rest is worked out again, so even
// a save that has been edited by hand can't break a rule.
import json { Json }
import ./drill { Drill, Season }
import ./ending { Ending, outcome }
import ./game { Decision, Game }
import ./telling { Replay, Telling, morning_after }

pub type Save {
  pub readonly seed: u32,
  decisions: List<Decision> = [],
  // Whether the player is still reading what came of the last decision.
  is_reading: Bool = false,
  // The endings that have been reached, in this game or an earlier one.
  pub readonly endings: List<Ending> = [],
  // The decisions of the tellings that were finished before the present one began, in that order.
  earlier: List<List<Decision>> = [],
}
  // No ending that was found is lost, and only starting again changes the drill. Only that or
  // deciding again takes back a decision.
  claim every method {
    every ending in old @endings { @endings.has(ending) }
  }
  claim every method except [start_over] { @seed == old @seed }
  claim every method except [start_over, decide_again] {
    every at, decision in old @decisions { @decisions.get(at) == decision }
  }

pub Save is Json

pub fn Save.new(seed: u32, take decisions: List<Decision> = []) -> Save { Save { seed, decisions } }

pub fn Save.game(self) -> Game {
  claim result.drill == Drill.from_seed(@seed)

  game = Replay.of(Drill.from_seed(@seed), @decisions).game
  if @is_reading { game } else { morning_after(game) }
}

// The telling that's being played, or whose Day has come.
pub fn Save.present(self) -> Telling {
  drill = Drill.from_seed(@seed)
  decisions = Replay.of(drill, @decisions).decisions()
  if @game().stage is not :over { return Telling { drill, decisions } }
  Telling { drill, decisions, number: 1 + (@earlier.find(decisions) else @earlier.size) }
}

// The decisions of each finished telling. The present one is among them once its Day has come.
fn Save.finished(self) -> List<List<Decision>> {
  present = @present()
  if present.number == @earlier.size + 1 { @earlier + [present.decisions] } else { @earlier }
}

pub fn Save.finished_count(self) -> Int { @finished().size }

// The finished tellings in order, and then the present one if it's unfinished.
pub fn Save.tellings(self) -> List<Telling> {
  (finished, present) = (@finished(), @present())
  numbered = List.filled_by(finished.size, at => Telling {
    drill: present.drill,
    decisions: finished[at],
    number: at + 1,
  })

  if present.number is none { numbered + [present] } else { numbered }
}

// A refused decision, such as the second of a double click, is dropped.
pub fn Save.decide(edit self, decision: Decision) {
  claim if (old self).game().refusal(decision) is none {
    @decisions == old @decisions + [decision] and @is_reading
  } else {
    identical(self, old self)
  }

  claim @endings == old @endings

  if @game().refusal(decision) is not none { return }
  @decisions.push(decision)
  @is_reading = true
}

pub fn Save.go_on(edit self) {
  claim @decisions == old @decisions and not @is_reading

  // An ending is found by coming to the Day with it, and in no other way.
  claim every ending: Ending {
    @endings.has(ending)
      == ((old @endings).has(ending) or (@game().stage is :over and outcome(@game()) == ending))
  }

  @is_reading = false
  game = @game()
  if game.stage is :over and not @endings.has(outcome(game)) { @endings.push(outcome(game)) }
}

// Begins a new telling, with the decisions that this one made before the season. Nothing happens
// until a telling has been finished, or if this one isn't listed or has no entry for the season.
pub fn Save.decide_again(edit self, telling: Telling, season: Season) {
  finished = @finished()
  decisions = Replay.of(telling.drill, telling.decisions).decisions()
  if finished.is_empty() or not @tellings().has(telling) or season > decisions.size { return }
  @earlier = finished
  @decisions = decisions[..season - 1]
  @is_reading = false
}

pub fn Save.start_over(edit self, seed: u32) {
  claim @seed == seed and @decisions.is_empty() and @endings == old @endings

  self = Save { seed, endings: @endings, earlier: [] }
}

// A saved game is its seed and the decisions of each telling. The rest is worked out again, so even
// a save that has been edited by hand can't break a rule.
import json { Json }
import ./drill { Drill, Season, last_season }
import ./ending { Ending, outcome }
import ./game { Decision, Game }
import ./telling {
  Replay, Telling, accepted, ends_accepted, evenings_of, opening_after, the_past_plays_again,
}

pub type Save {
  pub readonly seed: u32,
  decisions: List<Decision> = [],
  // Whether the player is still reading what came of the last decision.
  is_reading: Bool = false,
  // The endings that have been reached, in this game or an earlier one.
  pub readonly endings: List<Ending> = [],
  // The decisions of the tellings that were finished before the present one began, in that order.
  earlier: List<List<Decision>> = [],
}
  // No ending that was found is lost, and only starting again changes the drill. Only that or
  // deciding again takes back a decision.
  claim every method {
    every ending in old @endings { @endings.has(ending) }
  }
  claim every method except [start_over] { @seed == old @seed }
  claim every method except [start_over, decide_again] {
    every at, decision in old @decisions { @decisions.get(at) == decision }
  }
  // Nor does anything else change, lose or renumber a finished telling, and none is listed twice.
  claim every method except [start_over] {
    every at, decisions in (old self).listed() { @listed().get(at) == decisions }
  }
  claim every method {
    if are_different((old self).listed()) { are_different(@listed()) }
  }

// The present telling's decisions, and the evening of each.
spec fn Save.made(self) -> [Decision] { accepted(Drill.from_seed(@seed), @decisions) }
spec fn Save.evenings(self) -> [Game] { evenings_of(Drill.from_seed(@seed), @decisions) }

spec fn Save.is_evening(self) -> Bool {
  @is_reading and ends_accepted(Drill.from_seed(@seed), @decisions)
}

spec fn Save.is_over(self) -> Bool { @evenings().size == last_season and not @is_evening() }

// The finished tellings' decisions. The present one is among them once its Day has come.
spec fn Save.listed(self) -> [[Decision]] {
  if @is_over() { with_once(@earlier, @made()) } else { @earlier }
}

spec fn with_once(tellings: [[Decision]], decisions: [Decision]) -> [[Decision]] {
  if tellings.has(decisions) { tellings } else { tellings + [decisions] }
}

spec fn are_different(tellings: [[Decision]]) -> Bool {
  every later in 0..tellings.size {
    every former in 0..later { tellings[former] != tellings[later] }
  }
}

pub Save is Json

pub fn Save.new(seed: u32, take decisions: List<Decision> = []) -> Save { Save { seed, decisions } }

pub fn Save.game(self) -> Game {
  claim result.drill == Drill.from_seed(@seed)

  claim (result.stage is :over) == @is_over()
  claim result
    == if @is_evening() {
      @evenings()[@evenings().size - 1]
    } else {
      opening_after(result.drill, @evenings())
    }

  drill = Drill.from_seed(@seed)
  replay = Replay.of(drill, @decisions)
  if @is_reading and replay.was_last_accepted { return replay.evenings[replay.evenings.size - 1] }
  opening_after(drill, replay.evenings)
}

// The telling that's being played, or whose Day has come.
pub fn Save.present(self) -> Telling {
  claim result.drill == Drill.from_seed(@seed) and result.decisions == @made()
  claim evenings_of(result.drill, result.decisions) == @evenings()
  claim if result.number is some(number) {
    @is_over() and @listed().get(number - 1) == @made()
  } else {
    not @is_over()
  }

  drill = Drill.from_seed(@seed)
  decisions = Replay.of(drill, @decisions).decisions
  proof the_past_plays_again(drill, @decisions, decisions.size)
  if @game().stage is not :over { return Telling { drill, decisions } }
  Telling { drill, decisions, number: 1 + (@earlier.find(decisions) else @earlier.size) }
}

fn Save.finished(self) -> List<List<Decision>> {
  claim result == @listed()

  present = @present()
  if present.number == @earlier.size + 1 { @earlier + [present.decisions] } else { @earlier }
}

pub fn Save.finished_count(self) -> Int {
  claim result == @listed().size

  @finished().size
}

// Whether starting again would lose nothing but the drill.
pub fn Save.is_unplayed(self) -> Bool {
  claim result == (@evenings().is_empty() and @listed().is_empty())

  @earlier.is_empty() and @present().decisions.is_empty()
}

// Whether the present telling has reached its Day, and no other has been finished.
pub fn Save.is_on_only_day(self) -> Bool {
  claim result == (@is_over() and @listed().size == 1)

  @game().stage is :over and @finished_count() == 1
}

// The finished tellings in order, and then the present one if it's unfinished.
pub fn Save.tellings(self) -> List<Telling> {
  claim result.size == @listed().size + Int(not @is_over())
  claim every at, decisions in @listed() {
    result[at] == Telling { drill: Drill.from_seed(@seed), decisions, number: at + 1 }
  }

  claim result.get((@present().number else result.size) - 1) == @present()

  (finished, present) = (@finished(), @present())
  numbered = List.filled_by(finished.size, at => Telling {
    drill: present.drill,
    decisions: finished[at],
    number: at + 1,
  })

  if present.number is none { numbered + [present] } else { numbered }
}

// A refused decision, such as the second of a double click, is dropped.
pub fn Save.decide(edit self, decision: Decision) {
  claim if (old self).game().refusal(decision) is none {
    @decisions == old @decisions + [decision] and @is_reading
  } else {
    identical(self, old self)
  }

  claim @endings == old @endings and @listed() == (old self).listed()

  // The season's entry is the game just as it's now shown, and the earlier ones stay as they were.
  claim if (old self).game().refusal(decision) is none and @game() returns game {
    @evenings() == (old self).evenings() + [game]
  }

  if @game().refusal(decision) is not none { return }

  // A decision is accepted only on the morning that follows the evenings so far.
  spec (drill, before) = (Drill.from_seed(@seed), @evenings())
  prove not @is_evening()
  prove @game() == opening_after(drill, before)
  @decisions.push(decision)
  @is_reading = true
}

pub fn Save.go_on(edit self) {
  claim @decisions == old @decisions and not @is_reading

  // Going on to the Day finishes the telling, which is listed last unless it's a repeat.
  claim @evenings() == (old self).evenings()
  claim @listed()
    == if @evenings().size == last_season {
      with_once((old self).listed(), @made())
    } else {
      (old self).listed()
    }

  // An ending is found by coming to the Day with it, and in no other way.
  claim every ending: Ending {
    @endings.has(ending)
      == ((old @endings).has(ending) or (@game().stage is :over and outcome(@game()) == ending))
  }

  @is_reading = false
  game = @game()
  if game.stage is :over and not @endings.has(outcome(game)) { @endings.push(outcome(game)) }
}

// Begins a new telling, with the decisions that this one made before the season. Nothing happens
// until a telling has been finished, or if this one isn't listed or has no entry for the season.
pub fn Save.decide_again(edit self, telling: Telling, season: Season) {
  spec evenings = evenings_of(telling.drill, telling.decisions)
  spec is_offered =
    (old self).listed().size > 0 and (old self).tellings().has(telling) and season <= evenings.size
  claim if not is_offered { identical(self, old self) }
  claim @listed() == (old self).listed() and @endings == old @endings

  // The season opens as it did after the evenings before it, which are the new telling's entries.
  claim if is_offered { @evenings() == evenings[..season - 1] }
  claim if is_offered and @game() returns game {
    game.drill == telling.drill
      and game.season == season
      and game.stage is :deciding
      and game == opening_after(telling.drill, evenings[..season - 1])
  }

  finished = @finished()
  decisions = Replay.of(telling.drill, telling.decisions).decisions
  if finished.is_empty() or not @tellings().has(telling) or season > decisions.size { return }
  proof the_past_plays_again(telling.drill, telling.decisions, season - 1)
  @earlier = finished
  @decisions = decisions[..season - 1]
  @is_reading = false
  prove telling.drill == Drill.from_seed(@seed)
}

pub fn Save.start_over(edit self, seed: u32) {
  claim @seed == seed and @decisions.is_empty() and @endings == old @endings
  claim @listed().is_empty() and not @is_reading
  claim if @game() returns game { game == Game(Drill.from_seed(seed)) }

  self = Save { seed, endings: @endings, earlier: [] }
}

// The rest of this file only states a proof. The page never makes a Step, and calls the four
// methods itself.
spec type Step = start_over(seed: u32) | decide(Decision) | go_on | decide_again(Telling, Season)

spec fn after(save: Save, step: Step) -> Save {
  var next = save
  match step {
    :start_over(seed) => next.start_over(seed)
    :decide(decision) => next.decide(decision)
    :go_on => next.go_on()
    :decide_again(telling, season) => next.decide_again(telling, season)
  }

  next
}

// Two saves have one present whatever endings and earlier tellings each of them has.
spec fn have_one_present(mine: Save, yours: Save) -> Bool {
  (mine.seed, mine.decisions, mine.is_reading) == (yours.seed, yours.decisions, yours.is_reading)
}

// Deciding again goes by the earlier tellings too.
spec fn have_one_history(mine: Save, yours: Save) -> Bool {
  have_one_present(mine, yours) and mine.earlier == yours.earlier
}

// Players who start with one seed have one game for as long as they take the same steps.
pub proof fn one_link_gives_one_game(mine: Save, yours: Save, step: Step) {
  claim if step is :start_over(_) or have_one_history(mine, yours) {
    if after(mine, step) returns my_next and after(yours, step) returns your_next {
      have_one_history(my_next, your_next)
    }
  }

  claim if step is not :decide_again(_, _) and have_one_present(mine, yours) {
    if after(mine, step) returns my_next and after(yours, step) returns your_next {
      have_one_present(my_next, your_next)
    }
  }

  claim if have_one_present(mine, yours)
      and mine.game() returns my_game
      and yours.game() returns your_game {
    my_game == your_game
  }
}

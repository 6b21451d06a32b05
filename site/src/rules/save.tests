import ./fixtures { Whim, decision_for, played }

fn finish(edit save: Save, decision: Decision) {
  for _ in 0..10 {
    save.decide(decision)
    save.go_on()
  }
}

test "a save replays to the game that was played" {
  var save = Save { seed: 7 }
  save.decide(:endorse(:worm))
  expect save.game().stage is :adjourned(_)
  save.go_on()
  save.decide(:run(:bait))
  save.go_on()
  expect save.game() == played([:endorse(:worm), :run(:bait)], drill: Drill.from_seed(7))
  expect json.try_decode<Save>(json.encode(save)) == save
}

test "a step that is taken twice counts once" {
  var save = Save { seed: 7 }
  save.decide(:endorse(:worm))
  save.decide(:endorse(:crack))
  save.go_on()
  save.go_on()
  expect save.decisions == [:endorse(:worm)] and save.game().season == 2
}

test "a save with impossible decisions can still be finished" (
  seed: u32,
  decisions: [Decision; 12],
  is_reading: Bool,
) {
  set_time_limit(120s)
  var save = Save { seed, decisions: decisions.map(decision => decision), is_reading }
  save.go_on()
  finish(edit save, :endorse(:roof))
  expect save.game().stage == :over
}

test "endings are kept from game to game, and each is listed once" {
  var save = Save { seed: 1 }
  for seed in [u32(2), 3] {
    finish(edit save, :endorse(:roof))
    save.start_over(seed)
  }

  expect save == Save { seed: 3, endings: [:minutes] }
}

test "an ending that was found is kept, even if its game now replays to another" {
  decisions = List.filled(7, Decision.endorse(:worm)) + List.filled(3, Decision.endorse(:singer))
  var save = Save { seed: 1782, decisions, endings: [:rear_guard] }
  expect save.game().stage == :over and outcome(save.game()) == :schism
  save.start_over(1)
  expect save.endings == [:rear_guard]
}

// What a player may do in a season. A stray decision is one from a double click or a stale tab.
data Turn { whim: Whim, stray: Decision, goes_on_twice: Bool }

test "after every step, a reloaded save is the game that was played" (
  seed: u32,
  turns: [Turn; 10],
) {
  set_time_limit(120s)
  var save = Save { seed }, game = Game(Drill.from_seed(seed))
  for turn in turns {
    expect save.endings == []
    decision = decision_for(turn.whim, game)
    if game.refusal(turn.stray) is not none { save.decide(turn.stray) }
    save.decide(decision)
    save.decide(turn.stray)
    game.decide(decision)
    expect json.decode<Save>(json.encode(save)).game() == game

    save.go_on()
    if turn.goes_on_twice { save.go_on() }
    game.go_on()
    expect json.decode<Save>(json.encode(save)).game() == game
  }

  expect save.decisions.size == 10 and save.endings == [outcome(game)]
}

test "after every step, the entries are just the evenings that were played, and then the Day" (
  seed: u32,
  turns: [Turn; 10],
) {
  set_time_limit(120s)
  var save = Save { seed }, game = Game(Drill.from_seed(seed)), seen = List<Game>()
  for turn in turns {
    // An older release may have saved a decision that today's rules refuse.
    if game.refusal(turn.stray) is not none { save.decisions.push(turn.stray) }
    decision = decision_for(turn.whim, game)
    save.decide(decision)
    game.decide(decision)
    seen.push(game)
    expect save.present().entries() == seen and save.present().number is none

    save.go_on()
    game.go_on()
  }

  expect save.present().entries() == seen + [game] and save.present().number == 1
}

test "a save from the first release still opens" {
  save = json.decode<Save>(
    `{"seed":1782,"decisions":[{"endorse":"singer"},{"run":"hail"},{"patch":["upstairs","ear"]}],"is_reading":true,"endings":["near_miss"]}`
  )
  expect save.game().season == 3 and save.game().stage is :adjourned(_)
  expect save.game().academy.forecast(:upstairs).greeting == :drums and save.endings == [:near_miss]
}

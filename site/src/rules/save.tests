import ./fixtures { Whim, decision_for, played, road_to_one_short }

fn finish(edit save: Save, decision: Decision) {
  for _ in 0..10 {
    save.decide(decision)
    save.go_on()
  }
}

test "a save replays to the game that was played" {
  var save = Save { seed: 7 }
  save.decide(:endorse(:worm))
  expect save.game().stage is :adjourned(_)
  save.go_on()
  save.decide(:run(:bait))
  save.go_on()
  expect save.game() == played([:endorse(:worm), :run(:bait)], drill: Drill.from_seed(7))
  expect json.try_decode<Save>(json.encode(save)) == save
}

test "a step that is taken twice counts once" {
  var save = Save { seed: 7 }
  save.decide(:endorse(:worm))
  save.decide(:endorse(:crack))
  save.go_on()
  save.go_on()
  expect save.decisions == [:endorse(:worm)] and save.game().season == 2
}

test "a save with impossible decisions can still be finished" (
  seed: u32,
  decisions: [Decision; 12],
  is_reading: Bool,
) {
  set_time_limit(120s)
  var save = Save { seed, decisions: decisions.map(decision => decision), is_reading }
  save.go_on()
  finish(edit save, :endorse(:roof))
  expect save.game().stage == :over
}

test "endings are kept from game to game, and each is listed once" {
  var save = Save { seed: 1 }
  for seed in [u32(2), 3] {
    finish(edit save, :endorse(:roof))
    save.start_over(seed)
  }

  expect save == Save { seed: 3, endings: [:minutes] }
}

test "an ending that was found is kept, even if its game now replays to another" {
  decisions = List.filled(7, Decision.endorse(:worm)) + List.filled(3, Decision.endorse(:singer))
  var save = Save { seed: 1782, decisions, endings: [:rear_guard] }
  expect save.game().stage == :over and outcome(save.game()) == :schism
  save.start_over(1)
  expect save.endings == [:rear_guard]
}

// What a player may do in a season. A stray decision is one from a double click or a stale tab.
data Turn { whim: Whim, stray: Decision, goes_on_twice: Bool }

test "after every step, a reloaded save is the game that was played" (
  seed: u32,
  turns: [Turn; 10],
) {
  set_time_limit(120s)
  var save = Save { seed }, game = Game(Drill.from_seed(seed))
  for turn in turns {
    expect save.endings == []
    decision = decision_for(turn.whim, game)
    if game.refusal(turn.stray) is not none { save.decide(turn.stray) }
    save.decide(decision)
    save.decide(turn.stray)
    game.decide(decision)
    expect json.decode<Save>(json.encode(save)).game() == game

    save.go_on()
    if turn.goes_on_twice { save.go_on() }
    game.go_on()
    expect json.decode<Save>(json.encode(save)).game() == game
  }

  expect save.decisions.size == 10 and save.endings == [outcome(game)]
}

test "after every step, the entries are just the evenings that were played, and then the Day" (
  seed: u32,
  turns: [Turn; 10],
) {
  set_time_limit(120s)
  var save = Save { seed }, game = Game(Drill.from_seed(seed)), seen = List<Game>()
  for turn in turns {
    // An older release may have saved a decision that today's rules refuse.
    if game.refusal(turn.stray) is not none { save.decisions.push(turn.stray) }
    decision = decision_for(turn.whim, game)
    save.decide(decision)
    game.decide(decision)
    seen.push(game)
    expect save.present().entries() == seen and save.present().number is none

    save.go_on()
    game.go_on()
  }

  expect save.present().entries() == seen + [game] and save.present().number == 1
}

test "any save opens on the game that it did before the Chronicle" (
  seed: u32,
  turns: [Turn; 11],
  seasons: u8,
  is_reading: Bool,
) {
  set_time_limit(120s)
  var decisions = List<Decision>(), game = Game(Drill.from_seed(seed))
  for turn in turns[..Int(seasons) % 12] {
    if game.stage is :adjourned(_) { game.go_on() }
    decision = if turn.goes_on_twice { turn.stray } else { decision_for(turn.whim, game) }
    decisions.push(decision)
    if game.refusal(decision) is none { game.decide(decision) }
  }

  if game.stage is :adjourned(_) and not is_reading { game.go_on() }
  save = Save { seed, decisions, is_reading }
  expect save.game() == game and save.finished_count() == Int(game.stage is :over)
}

test "a save from the first release still opens" {
  save = json.decode<Save>(
    `{"seed":1782,"decisions":[{"endorse":"singer"},{"run":"hail"},{"patch":["upstairs","ear"]}],"is_reading":true,"endings":["near_miss"]}`
  )
  expect save.game().season == 3 and save.game().stage is :adjourned(_)
  expect save.game().academy.forecast(:upstairs).greeting == :drums and save.endings == [:near_miss]
}

test "a save from before the Chronicle is telling 1 just if it has reached its Day" {
  save = json.decode<Save>(
    `{"seed":1782,"decisions":[{"endorse":"roof"},{"patch":["roof","wheels"]},{"endorse":"roof"},{"patch":["upstairs","kettle"]},{"run":"pulse"},{"run":"survey"},{"endorse":"upstairs"},{"patch":["upstairs","anchor"]},{"run":"gong"},{"patch":["worm","attics"]}],"is_reading":false,"endings":[]}`
  )
  expect save.tellings()
    == [Telling { drill: Drill.from_seed(1782), decisions: road_to_one_short, number: 1 }]

  var reading = Save { ..save, is_reading: true }
  reading.decide_again(reading.present(), 1)
  expect reading == Save { ..save, is_reading: true } and reading.finished_count() == 0
}

test "only a season that a listed telling has decided can be decided again" {
  var save = Save(1782, decisions: road_to_one_short)
  save.decide_again(save.present(), 4)
  before = copy save
  save.decide_again(save.present(), 4)
  save.decide_again(Save(7, decisions: List.filled(10, :endorse(:worm))).present(), 2)
  expect save == before and save.game().season == 4
}

test "a kept telling that today's rules cut short has the entries that it can, and no Day" {
  var save = Save { seed: 1782, earlier: [[:run(:hail), :endorse(:worm), :endorse(:crack)]] }
  expect save.tellings()[0].entries().map(entry => entry.season) == [1, 2]
  save.decide_again(save.tellings()[0], 2)
  expect save.game() == played([:endorse(:worm)])
}

// What a player was shown in one telling: each season as it opened, and then each entry.
data Memory { decisions: List<Decision> = [], mornings: List<Game>, entries: List<Game> = [] }

// Some seasons of play, and then a choice of the telling and the season to decide again. Where a
// whim is missing the player stands by the Solid Roof, so that some tellings repeat others.
data Sitting { whims: [Whim?; 2], seasons: u8, stays_reading: Bool, telling: u8, season: u8 }

test "the tellings are those of a player who remembers every screen, and never replays" (
  seed: u32,
  sittings: [Sitting; 4],
) {
  set_time_limit(240s)
  var save = Save { seed }, game = Game(Drill.from_seed(seed))
  var now = Memory { mornings: [game] }, finished = List<Memory>(), endings = Set<Ending>()
  for sitting in sittings {
    seasons = if sitting.seasons % 3 == 1 { Int(sitting.seasons) % 11 } else { 10 }
    for turn in 0..min(seasons, 10 - now.decisions.size) {
      whim = if turn < 2 { sitting.whims[turn] } else { none }
      decision = decision_for(whim else :endorse(:roof), game)
      save.decide(decision)
      game.decide(decision)
      now.decisions.push(decision)
      now.entries.push(game)
      if turn == seasons - 1 and sitting.stays_reading { break }
      save.go_on()
      game.go_on()
      if game.stage is :over { now.entries.push(game) } else { now.mornings.push(game) }
    }

    if game.stage is :over {
      endings.add(outcome(game))
      if not finished.has(now) { finished.push(now) }
    }

    save = json.decode<Save>(json.encode(save))
    listed = if game.stage is :over { finished } else { finished + [now] }
    tellings = save.tellings()
    expect tellings.map(telling => telling.entries()) == listed.map(memory => memory.entries)
    expect tellings.filter_map(telling => telling.number)
      == List.filled_by(finished.size, at => at + 1)
    expect listed.find(now) == tellings.find(save.present())
    expect save.endings == endings.keys()

    at = Int(sitting.telling) % listed.size
    (source, kept) = (listed[at], Int(sitting.season) % 10)
    save.decide_again(tellings[at], kept + 1)
    if not finished.is_empty() and kept < source.decisions.size {
      game = source.mornings[kept]
      now = Memory {
        decisions: source.decisions[..kept],
        mornings: source.mornings[..=kept],
        entries: source.entries[..kept],
      }
    } else if game.stage is :adjourned(_) {
      save.go_on()
      game.go_on()
      if game.stage is :over { now.entries.push(game) } else { now.mornings.push(game) }
    }

    expect save.game() == game
  }
}

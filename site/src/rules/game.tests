import ./fixtures { plain_drill, played }

test "a game opens on the hum, which the Solid Roof can't explain" {
  game = Game(plain_drill)
  expect game.academy.findings() == [:hum]
  expect game.academy.theory(game.academy.endorsed).verdict(:hum) == :conflict
  expect (game.pearls, game.depth()) == (3, 1900)
}

test "a test is paid for once, and only with pearls in hand" {
  var game = Game(plain_drill)
  expect game.decide(:run(:survey)) fails Refusal.too_dear
  game.decide(:run(:bait))
  expect (game.pearls, game.result_of(:bait)) == (0, :ignores_bait)
  game.go_on()
  expect game.decide(:run(:bait)) fails Refusal.already_known
}

test "there is one decision in a season, and it can't be skipped" {
  var game = Game(plain_drill)
  expect game.go_on() fails Refusal.not_now
  game.decide(:endorse(:worm))
  expect game.decide(:endorse(:crack)) fails Refusal.not_now
}

test "an excuse has to explain something" {
  var game = Game(plain_drill)
  expect game.decide(:patch(:worm, :flute)) fails Refusal.needless_excuse
  game.decide(:patch(:roof, :flute))
  expect game.academy.theory(:roof).verdict(:hum) == :excused
}

test "the city pays more when the endorsed theory foresaw the news" {
  expect played([:endorse(:singer)]).pearls == 6
  expect played([:endorse(:worm)]).pearls == 4
  expect played([:endorse(:crack)]).pearls == 4
}

test "an endorsement rebuilds two wards, and then the largest school and the Academy get one each" {
  var game = played([:endorse(:worm)])
  expect game.city.wards.count(ward => ward.arrival == :beast) == 2
  game.decide(:run(:bait))
  :adjourned(minutes) = game.stage else panic("the season should be over")
  expect game.academy.followers(:crack).size == 4
  expect minutes.works == [
    Work { ward: 9, school: :crack, alteration: :new_building },
    Work { ward: 6, school: :worm, alteration: :new_building },
  ]
}

test "the builders agree with a plain queue of wards" (
  seed: u32,
  decisions: [Decision; last_season],
) {
  set_time_limit(120s)
  var game = Game(Drill.from_seed(seed)), wards = [Forecast {}; ward_count]
  var queue: List<Ward> = [5, 2, 9, 6, 0, 11, 4, 3, 8, 7, 1, 10]
  for wish in decisions {
    decision = if game.refusal(wish) is none { wish } else { :endorse(game.academy.endorsed) }
    game.decide(decision)
    jobs = [game.academy.largest_school(), game.academy.endorsed, game.academy.endorsed]
    var works = List<Work>()
    for school in jobs[..if decision is :endorse(_) { 3 } else { 2 }] {
      forecast = game.academy.forecast(school)
      at = queue.find_where(
        ward => wards[ward] != forecast and works.all(work => work.ward != ward)
      ) else continue
      alteration = Alteration.of(wards[queue[at]], forecast)
      wards[queue[at]] = forecast
      works.push(Work { ward: queue[at], school, alteration })
      queue = queue[at + 1..] + queue[..at + 1]
    }

    :adjourned(minutes) = game.stage else panic("the season should be over")
    expect minutes.works == works and game.city.wards == wards
    game.go_on()
  }
}

test "the drill goes the same way whatever is decided" (
  seed: u32,
  decisions: [Decision; last_season],
) {
  set_time_limit(120s)
  drill = Drill.from_seed(seed)
  var game = Game(drill), meters = 0
  for decision in decisions {
    if game.news() != :restarts { meters += 1900 }
    expect game.depth() == meters
    game.decide(if game.refusal(decision) is none { decision } else { :endorse(:crack) })
    game.go_on()
  }

  expect game.stage == :over and game.depth() == 19_000
  expect game.academy.facts.filter(fact => not fact.is_from_test).map(fact => fact.finding.question)
    == drill.news
}

test "the hum stops for the stall, and for good on the Day" {
  humming = List.filled_by(
    11,
    seasons => played(List.filled(seasons, Decision.endorse(:roof))).is_humming(),
  )
  expect humming == [true, true, true, true, true, false, true, true, true, true, false]
}

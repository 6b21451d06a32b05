// No seed deals a game that can't be won. There are few enough drills to play them all.
import ./drill { Drill, last_season }
import ./ending { outcome }
import ./findings { Finding, Question }
import ./forecast { District, Signal }
import ./game { Decision, Game }

fn orders_of(a: Question, b: Question, c: Question) -> List<List<Question>> {
  [[a, b, c], [a, c, b], [b, a, c], [b, c, a], [c, a, b], [c, b, a]]
}

fn schedules() -> List<[Question; last_season]> {
  var found = List<[Question; last_season]>()
  for a in orders_of(:pitch, :motion, :rests) {
    for b in orders_of(:stamina, :warmth, :path) {
      for c in orders_of(:width, :debris, :wake) {
        found.push([:sound, a[0], a[1], a[2], b[0], b[1], b[2], c[0], c[1], c[2]])
      }
    }
  }

  found
}

fn drills(
  site: District,
  listens_for: Signal,
  is_heated: Bool,
  rests_by_clock: Bool,
) -> List<Drill> {
  schedules().map(news => {
    stall = 1 + (news.find(:stamina) else panic("each schedule has the stall"))
    Drill { site, listens_for, is_heated, rests_by_clock, stall, news }
  })
}

test "any seed's drill is one of those that are played here" (seed: u32) {
  drill = Drill.from_seed(seed)
  expect drills(drill.site, drill.listens_for, drill.is_heated, drill.rests_by_clock).has(drill)
}

// The decisions that are worth trying, likeliest first. The plan is to earn pearls with the Singer,
// buy the two dearest tests, teach their results to the Upstairs, and then endorse it.
fn candidates(game: Game) -> List<Decision> {
  upstairs = game.academy.theory(:upstairs)
  excuses = upstairs.excuses(game.academy.findings())
  var wishes: List<Decision> = if game.season == 1 { [:endorse(:singer)] } else { [] }
  for excuse in excuses {
    teaches = excuse.implies.any(
      finding => finding.question.is_about_the_day()
        and is_true(finding, game)
        and not upstairs.predicts(finding)
    )
    if teaches { wishes.push(:patch(:upstairs, excuse)) }
  }

  wishes += [Decision.run(:survey), Decision.run(:hail), Decision.endorse(:upstairs)]
  if game.season is 2 | 3 {
    wishes += [Decision.endorse(:singer), Decision.endorse(:crack)]
  }

  for excuse in excuses {
    if excuse.implies.all(finding => is_true(finding, game)) {
      wishes.push(:patch(:upstairs, excuse))
    }
  }

  Set.of(wishes.filter(wish => game.refusal(wish) is none)).keys()
}

fn is_true(finding: Finding, game: Game) -> Bool { finding == game.drill.answer(finding.question) }

// The city needs three seasons to rebuild, once the Upstairs knows the place and the signal.
fn is_taught(game: Game) -> Bool {
  game.academy.forecast(:upstairs).place == game.drill.site
    and game.academy.forecast(:upstairs).greeting == game.drill.listens_for
}

// Looks for a road to the best ending that passes over the likeliest decision at most `detours`
// times.
fn search(game: Game, detours: Int) -> List<Decision>? {
  if game.stage is :over {
    return if outcome(game) == :hello { List<Decision>() } else { none }
  }

  if game.season == 8 and not is_taught(game) { return none }
  for rank, decision in candidates(game) {
    if rank > 0 and detours == 0 { break }
    var next = copy game
    next.decide(decision) catch _ { panic("a candidate isn't refused") }
    next.go_on() catch _ { panic("the season was decided") }
    if search(next, detours - Int(rank > 0)) is some(rest) { return [decision] + rest }
  }

  none
}

fn find_road(drill: Drill) -> List<Decision>? {
  for detours in 0..=4 {
    if search(Game(drill), detours) is some(road) { return road }
  }

  none
}

fn wins(road: [Decision], drill: Drill) -> Bool {
  var game = Game(drill)
  for decision in road {
    game.decide(decision) catch _ { return false }
    game.go_on() catch _ { return false }
  }

  game.stage is :over and outcome(game) == :hello
}

// A road that won against one drill often wins against the next, which saves a search.
fn unbeaten(site: District, listens_for: Signal) -> List<Drill> {
  var roads = List<List<Decision>>(), lost = List<Drill>()
  for (is_heated, rests_by_clock) in [(true, true), (false, true), (true, false), (false, false)] {
    for drill in drills(site, listens_for, is_heated, rests_by_clock) {
      if roads.find_where(road => wins(road, drill)) is some(at) {
        road = roads.remove(at)
        roads.insert(0, road)
      } else if find_road(drill) is some(road) {
        roads.insert(0, road)
      } else {
        lost.push(drill)
      }
    }
  }

  lost
}

test "the best ending can be won against every drill above the Farms" {
  set_time_limit(300s)
  expect unbeaten(:farms, each(Signal.all)) == []
}

test "the best ending can be won against every drill above the Docks" {
  set_time_limit(300s)
  expect unbeaten(:docks, each(Signal.all)) == []
}

// Old Town is the slowest to search, so it has two tests, which run side by side.
test "the best ending can be won against every drill above Old Town that listens for lamps" {
  set_time_limit(300s)
  expect unbeaten(:town, :lamps) == []
}

test "the best ending can be won against every drill above Old Town that listens for drums" {
  set_time_limit(300s)
  expect unbeaten(:town, :drums) == []
}

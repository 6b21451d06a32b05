import ../rules/academy { Patch }
import ../rules/count { Count }
import ../rules/drill { Drill, Season, last_season }
import ../rules/fixtures { Whim, decision_for, played }
import ../rules/forecast { Forecast }
import ../rules/scholars { Doubt }
import ../rules/theory { School }

fn reason(new_doubt: Doubt) -> Text {
  old_doubt = Doubt { facts: 6, patches: 6, words: 6 }
  reason_for(Defection { scholar: :krill, from: :roof, to: :worm, old_doubt, new_doubt })
}

test "a defection is put down to the weight that fell furthest" {
  expect reason(Doubt { facts: 0, patches: 3, words: 8 })
    == "Doubt falls from 18 to 11: fewer unexplained facts."
  expect reason(Doubt { facts: 9, patches: 1, words: 4 })
    == "Doubt falls from 18 to 14: fewer patches."
  expect reason(Doubt { facts: 3, patches: 6, words: 2 })
    == "Doubt falls from 18 to 11: fewer words to eat."
}

test "an excuse's story leaves out what a scholar's patch overruled in the same season" {
  var game = played([:endorse(:crack), :endorse(:crack)])
  game.decide(:patch(:roof, :flute))

  // The flute makes the noise narrow, and then the jack makes it wide.
  expect game.academy.theory(:roof).patches == [:throat, :flute, :jack]
  expect lead_story(:patch(:roof, :flute), game).story
    == "The diagrams are being redrawn. The theory now predicts: a hum; one steady note."
}

test "an excuse's story names just those of its consequences that the theory predicts" (
  seed: u32,
  endorsed: School,
  season: Season,
) {
  set_time_limit(120s)
  start = played(List.filled(season - 1, Decision.endorse(endorsed)), drill: Drill.from_seed(seed))
  for school in School.all {
    for excuse in start.academy.theory(school).excuses(start.academy.findings()) {
      var game = copy start
      game.decide(:patch(school, excuse))
      story = lead_story(:patch(school, excuse), game).story
      for finding in excuse.implies {
        expect story.contains(finding.text) == game.academy.theory(school).predicts(finding)
      }
    }
  }
}

fn builders_line(game: Game) -> Text {
  :adjourned(minutes) = game.stage else panic("the season should be over")
  works_text(minutes.works, game.academy)
}

// The builders' line in season 1, and the voices for nothing, a collapse, a beast, a god and a
// visitor.
fn opening(seed: u32, decision: Decision) -> (Text, List<Int>) {
  var game = Game(Drill.from_seed(seed))
  game.decide(decision)
  count = Arrival.all.map(arrival => Count.of(game).voices.count(voice => voice.arrival == arrival))
  (builders_line(game), count)
}

test "the first season's building is the same in any new game" (seed: u32) {
  expect opening(seed, :run(:prayer))
    == ("Heeding the Great Crack, 1 ward builds public umbrellas.", [13, 6, 0, 0, 0])
  expect opening(seed, :endorse(:crack))
    == ("Heeding the Great Crack, 3 wards build public umbrellas.", [11, 5, 1, 1, 1])
  expect opening(seed, :endorse(:roof))
    == ("The builders have nothing to do, since every ward is ready.", [14, 2, 1, 1, 1])
}

// All that the builders' line says of one ward. It either builds its building, or had it already.
data Account {
  forecast: Forecast,
  is_building: Bool,
  building: Text,
  taken_up: List<Text> = [],
  given_up: List<Text> = [],
}

const places_and_signals: List<Text> = ["the Farms", "Old Town", "the Docks", "lamps", "drums"]

fn named_in(text: Str) -> List<Text> { places_and_signals.filter(name => text.contains(name)) }

// Reads the line as a player would, with an account for each ward that it reports.
fn accounts_in(line: Str, academy: Academy) -> List<Account> {
  var accounts = List<Account>()
  for sentence in line.split_text("Heeding ").list()[1..] {
    (adviser, some(rest)) = sentence.cut_text(", ") else panic("a theory should be named")
    school =
      School.all.first_where(school => name_of(school) == adviser) else panic("no such theory")
    wards = rest.cut(' ').0.to_int() else panic("a number of wards should follow")
    (gains, losses) = rest.cut_text("given up")
    account = Account {
      forecast: academy.forecast(school),
      is_building: rest.contains("build"),
      building: Arrival.all
        .map(arrival => building_for(arrival))
        .filter(it => rest.contains(it))
        .join(", "),
      taken_up: named_in(gains.cut_text("taken up").1 else ""),
      given_up: named_in(losses else ""),
    }

    accounts += List.filled(wards, account)
  }

  accounts
}

fn true_account(before: Forecast, after: Forecast) -> Account {
  var account = Account {
    forecast: after,
    is_building: before.arrival != after.arrival,
    building: building_for(after.arrival),
  }

  if account.is_building { return account }
  for (was, now) in [
    (before.place?.text, after.place?.text),
    (before.greeting?.name, after.greeting?.name),
  ] {
    if was == now { continue }
    if now is some(name) {
      account.taken_up.push(name)
    } else {
      account.given_up += named_in(was else "")
    }
  }

  account
}

test "the builders' line tells of each ward that changes, once, and just how it changed" (
  seed: u32,
  whims: [Whim; last_season],
) {
  set_time_limit(120s)
  var game = Game(Drill.from_seed(seed))
  for whim in whims {
    before = copy game.city.wards
    game.decide(decision_for(whim, game))
    told = accounts_in(builders_line(game), game.academy)

    game.go_on()
    var changes = List<Account>()
    for ward, forecast in game.city.wards {
      if forecast != before[ward] { changes.push(true_account(before[ward], forecast)) }
    }

    expect told.size == changes.size
    for change in changes {
      expect (change, told.count(it => it == change)) == (change, changes.count(it => it == change))
    }
  }
}

// Games seldom come to a signal, so this tries every way that two wards can have stood.
test "any two wards that are rebuilt for a theory are each told of as they changed" {
  patches = each<List<Excuse>>([], [:anchor], [:ear], [:anchor, :ear])
  var academy = Academy()
  for excuse in patches {
    academy.attach(Patch { school: :upstairs, excuse, season: 1 })
  }

  after = academy.forecast(:upstairs)
  var pasts = List<Forecast>()
  for arrival in [Arrival.visitor, :beast] {
    for place in [none, some(District.farms), some(District.docks)] {
      for greeting in [none, some(Signal.lamps), some(Signal.drums)] {
        pasts.push(Forecast { arrival, place, greeting })
      }
    }
  }

  pasts.retain(past => past != after)
  for one in pasts {
    for other in pasts {
      works = [
        Work { ward: 0, school: :upstairs, alteration: Alteration.of(one, after) },
        Work { ward: 1, school: :upstairs, alteration: Alteration.of(other, after) },
      ]

      told = accounts_in(works_text(works, academy), academy)
      expected = [true_account(one, after), true_account(other, after)]
      expect told == expected or told.reversed() == expected
    }
  }
}

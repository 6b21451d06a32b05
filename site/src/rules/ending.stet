// The ending depends on what everyone expects when the probe comes through.
import ./academy { Academy }
import ./city { majority }
import ./drill { Drill }
import ./findings { Finding }
import ./forecast { Arrival, District, Forecast, Signal }
import ./game { Game }
import ./scholars { Scholar }

// Each ward has a voice, and so has each scholar.
pub fn voices(game: Game) -> List<Forecast> {
  claim result.size == 12 + 7
  claim every finding: Finding {
    if finding.question.is_about_the_day() {
      result.count(voice => expects(voice, finding)) == support(game, finding)
    }
  }

  scholars = Scholar.all.map(scholar => game.academy.forecast(game.academy.side(scholar)))
  prove every finding: Finding {
    if finding.question.is_about_the_day() {
      scholars.count(voice => expects(voice, finding)) == scholars_for(game, finding)
    }
  } by {
    speak_for_their_theories(game.academy, Scholar.all, scholars, finding)
  }

  game.city.wards.map(ward => ward) + scholars
}

// How many voices expect the place, whatever they expect to come there.
pub fn voices_for(game: Game, place: District) -> Int {
  claim result == support(game, place.finding)

  everyone = voices(game)
  proof count_same(everyone, voice => voice.place == place, voice => expects(voice, place.finding))
  everyone.count(voice => voice.place == place)
}

// What most voices agree on. A part is none if no answer has a majority.
pub data Consensus { arrival: Arrival?, place: District?, greeting: Signal? }

pub fn Consensus.of(voices: [Forecast]) -> Consensus {
  claim every arrival: Arrival {
    (result.arrival == arrival)
      == (2 * voices.count(voice => voice.arrival == arrival) > voices.size)
  }

  claim every place: District {
    (result.place == place) == (2 * voices.count(voice => voice.place == place) > voices.size)
  }

  claim every signal: Signal {
    (result.greeting == signal)
      == (2 * voices.count(voice => voice.greeting == signal) > voices.size)
  }

  Consensus {
    arrival: majority(voices.map(voice => some(voice.arrival))),
    place: majority(voices.map(voice => voice.place)),
    greeting: majority(voices.map(voice => voice.greeting)),
  }
}

pub table Ending | title: Str {
  hello          | "Hello"
  reception      | "A Very Long Speech"
  wrong_door     | "The Wrong Door"
  trophy         | "The Trophy"
  rear_guard     | "The Rear Guard"
  idol           | "The God on a String"
  schism         | "The God Who Got Lost"
  near_miss      | "The Smallest Apocalypse"
  lifeless       | "No Signs of Life"
  fence          | "The Fence"
  minutes        | "Any Other Business"
  symposium      | "The Symposium"
  footnote       | "A Matter of Opinion"
}

table ending_for(arrival: Arrival?, is_right_place: Bool, is_right_greeting: Bool) -> Ending {
  :visitor  | true  | true  => :hello
  :visitor  | true  | false => :reception
  :visitor  | false | _     => :wrong_door
  :beast    | true  | _     => :trophy
  :beast    | false | _     => :rear_guard
  :god      | true  | _     => :idol
  :god      | false | _     => :schism
  :collapse | true  | _     => :near_miss
  :collapse | false | _     => :lifeless
  :nothing  | true  | _     => :fence
  :nothing  | false | _     => :minutes
  none      | true  | _     => :symposium
  none      | false | _     => :footnote
}

pub fn Ending.of(consensus: Consensus, drill: Drill) -> Ending {
  // The best ending takes being right about everything, and being right is enough.
  claim (result == :hello)
    == (consensus
      == Consensus { arrival: :visitor, place: drill.site, greeting: drill.listens_for })

  // The probe is only harpooned by people who expected a beast, in the place where it came.
  claim (result == :trophy) == (consensus.arrival == :beast and consensus.place == drill.site)

  ending_for(
    consensus.arrival,
    consensus.place == drill.site,
    consensus.greeting == drill.listens_for,
  )
}

// The ending that the game would have if the probe came through now.
pub fn outcome(game: Game) -> Ending {
  // Between them, these settle each of the thirteen endings.
  claim (result is :hello | :reception | :wrong_door) == is_agreed(game, :visitor_comes)
  claim (result is :trophy | :rear_guard) == is_agreed(game, :beast_comes)
  claim (result is :idol | :schism) == is_agreed(game, :god_comes)
  claim (result is :near_miss | :lifeless) == is_agreed(game, :collapse_comes)
  claim (result is :fence | :minutes) == is_agreed(game, :nothing_comes)
  claim (result is :hello | :reception | :trophy | :idol | :near_miss | :fence | :symposium)
    == is_agreed(game, game.drill.answer(:place))
  claim if result is :hello | :reception {
    (result == :hello) == is_agreed(game, game.drill.answer(:greeting))
  }

  everyone = voices(game)
  consensus = Consensus.of(everyone)
  prove every arrival: Arrival {
    (consensus.arrival == arrival) == is_agreed(game, arrival.finding)
  } by {
    count_same(
      everyone,
      voice => voice.arrival == arrival,
      voice => expects(voice, arrival.finding),
    )
  }

  prove every place: District { (consensus.place == place) == is_agreed(game, place.finding) } by {
    count_same(everyone, voice => voice.place == place, voice => expects(voice, place.finding))
  }

  prove every signal: Signal {
    (consensus.greeting == signal) == is_agreed(game, signal.finding)
  } by {
    count_same(everyone, voice => voice.greeting == signal, voice => expects(voice, signal.finding))
  }

  Ending.of(consensus, game.drill)
}

// It takes ten of the twelve wards and seven scholars.
spec fn is_agreed(game: Game, finding: Finding) -> Bool { support(game, finding) >= 10 }

// A ward expects what it was built for, and a scholar what their theory now predicts.
spec fn support(game: Game, finding: Finding) -> Int {
  game.city.wards.count(ward => expects(ward, finding)) + scholars_for(game, finding)
}

spec fn scholars_for(game: Game, finding: Finding) -> Int {
  Scholar.all.count(scholar => backs(game.academy, scholar, finding))
}

spec fn expects(voice: Forecast, finding: Finding) -> Bool {
  voice.arrival.finding == finding
    or voice.place?.finding == finding
    or voice.greeting?.finding == finding
}

proof fn speak_for_their_theories(
  academy: Academy,
  scholars: [Scholar],
  forecasts: [Forecast],
  finding: Finding,
) {
  require forecasts.size == scholars.size
  require every at, scholar in scholars {
    expects(forecasts[at], finding) == backs(academy, scholar, finding)
  }

  claim forecasts.count(voice => expects(voice, finding))
    == scholars.count(scholar => backs(academy, scholar, finding))

  if scholars.size > 0 {
    speak_for_their_theories(academy, scholars[1..], forecasts[1..], finding)
  }
}

spec fn backs(academy: Academy, scholar: Scholar, finding: Finding) -> Bool {
  academy.theory(academy.side(scholar)).predicts(finding)
}

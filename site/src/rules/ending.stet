// The ending depends on what everyone expects when the probe comes through.
import ./city { majority }
import ./drill { Drill }
import ./forecast { Arrival, District, Forecast, Signal }
import ./game { Game }
import ./scholars { Scholar }

// Each ward has a voice, and so has each scholar.
pub fn voices(game: Game) -> List<Forecast> {
  scholars = Scholar.all.map(scholar => game.academy.forecast(game.academy.side(scholar)))
  game.city.wards.map(ward => ward) + scholars
}

// What most voices agree on. A part is none if no answer has a majority.
pub data Consensus { arrival: Arrival?, place: District?, greeting: Signal? }

pub fn Consensus.of(voices: [Forecast]) -> Consensus {
  claim every arrival: Arrival {
    (result.arrival == arrival)
      == (2 * voices.count(voice => voice.arrival == arrival) > voices.size)
  }

  claim every place: District {
    (result.place == place) == (2 * voices.count(voice => voice.place == place) > voices.size)
  }

  claim every signal: Signal {
    (result.greeting == signal)
      == (2 * voices.count(voice => voice.greeting == signal) > voices.size)
  }

  Consensus {
    arrival: majority(voices.map(voice => some(voice.arrival))),
    place: majority(voices.map(voice => voice.place)),
    greeting: majority(voices.map(voice => voice.greeting)),
  }
}

pub table Ending | title: Str {
  hello          | "Hello"
  reception      | "A Very Long Speech"
  wrong_door     | "The Wrong Door"
  trophy         | "The Trophy"
  rear_guard     | "The Rear Guard"
  idol           | "The God on a String"
  schism         | "The God Who Got Lost"
  near_miss      | "The Smallest Apocalypse"
  lifeless       | "No Signs of Life"
  fence          | "The Fence"
  minutes        | "Any Other Business"
  symposium      | "The Symposium"
  footnote       | "A Matter of Opinion"
}

table ending_for(arrival: Arrival?, is_right_place: Bool, is_right_greeting: Bool) -> Ending {
  :visitor  | true  | true  => :hello
  :visitor  | true  | false => :reception
  :visitor  | false | _     => :wrong_door
  :beast    | true  | _     => :trophy
  :beast    | false | _     => :rear_guard
  :god      | true  | _     => :idol
  :god      | false | _     => :schism
  :collapse | true  | _     => :near_miss
  :collapse | false | _     => :lifeless
  :nothing  | true  | _     => :fence
  :nothing  | false | _     => :minutes
  none      | true  | _     => :symposium
  none      | false | _     => :footnote
}

pub fn Ending.of(consensus: Consensus, drill: Drill) -> Ending {
  // The best ending takes being right about everything, and being right is enough.
  claim (result == :hello)
    == (consensus
      == Consensus { arrival: :visitor, place: drill.site, greeting: drill.listens_for })

  // The probe is only harpooned by people who expected a beast, in the place where it came.
  claim (result == :trophy) == (consensus.arrival == :beast and consensus.place == drill.site)

  ending_for(
    consensus.arrival,
    consensus.place == drill.site,
    consensus.greeting == drill.listens_for,
  )
}

// The ending that the game would have if the probe came through now.
pub fn outcome(game: Game) -> Ending { Ending.of(Consensus.of(voices(game)), game.drill) }

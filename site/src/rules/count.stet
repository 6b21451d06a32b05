// The count of what everyone expects of the Day, and what they agree on. The endings, their stories
// and the page all take their numbers from here.
import ./academy { Academy }
import ./city { ward_count }
import ./findings { Finding }
import ./forecast { Arrival, District, Forecast, Signal }
import ./game { Game }
import ./scholars { Scholar }

// Each ward has a voice, and so has each scholar.
pub const scholar_count = Scholar.all.size
pub const all_voices = ward_count + scholar_count
pub const voices_to_agree = majority_of(all_voices)

fn majority_of(voices: Size) -> Int { voices / 2 + 1 }

pub data Count { voices: List<Forecast> }

pub fn Count.of(game: Game) -> Count {
  claim result.voices.size == 12 + 7
  claim every finding: Finding {
    if finding.question.is_about_the_day() {
      result.voices.count(voice => expects(voice, finding)) == support(game, finding)
    }
  }

  scholars = Scholar.all.map(scholar => game.academy.forecast(game.academy.side(scholar)))
  prove every finding: Finding {
    if finding.question.is_about_the_day() {
      scholars.count(voice => expects(voice, finding)) == scholars_for(game, finding)
    }
  } by {
    speak_for_their_theories(game.academy, Scholar.all, scholars, finding)
  }

  Count { voices: game.city.wards.map(ward => ward) + scholars }
}

// How many voices give this answer to its question, whatever they say to the other two.
pub fn Count.voices_for(self, answer: Finding) -> Int {
  claim result == @voices.count(voice => expects(voice, answer))

  @voices.count(voice => voice.answer(answer.question) == answer)
}

// Those who have no opinion count against every answer.
pub fn Count.agrees_on(self, answer: Finding) -> Bool {
  claim result == most_expect(@voices, answer)

  @voices_for(answer) >= majority_of(@voices.size)
}

// What most voices agree on. A part is none if no answer has a majority.
pub data Consensus { arrival: Arrival?, place: District?, greeting: Signal? }

pub fn Count.consensus(self) -> Consensus {
  claim every arrival: Arrival {
    (result.arrival == arrival) == most_expect(@voices, arrival.finding)
  }

  claim every place: District {
    (result.place == place) == most_expect(@voices, place.finding)
  }

  claim every signal: Signal {
    (result.greeting == signal) == most_expect(@voices, signal.finding)
  }

  // Only one answer to a question can have a majority, so the first that's found is the only one.
  prove every one: Finding {
    every other: Finding {
      if one.contradicts(other) {
        not (most_expect(@voices, one) and most_expect(@voices, other))
      }
    }
  } by {
    nobody_answers_twice(@voices, one, other)
  }

  Consensus {
    arrival: Arrival.all.first_where(arrival => @agrees_on(arrival.finding)),
    place: District.all.first_where(place => @agrees_on(place.finding)),
    greeting: Signal.all.first_where(signal => @agrees_on(signal.finding)),
  }
}

// It takes ten of the twelve wards and seven scholars.
pub spec fn is_agreed(game: Game, finding: Finding) -> Bool { support(game, finding) >= 10 }

// A ward expects what it was built for, and a scholar what their theory now predicts.
pub spec fn support(game: Game, finding: Finding) -> Int {
  game.city.wards.count(ward => expects(ward, finding)) + scholars_for(game, finding)
}

spec fn scholars_for(game: Game, finding: Finding) -> Int {
  Scholar.all.count(scholar => backs(game.academy, scholar, finding))
}

spec fn expects(voice: Forecast, finding: Finding) -> Bool {
  voice.arrival.finding == finding
    or voice.place?.finding == finding
    or voice.greeting?.finding == finding
}

spec fn most_expect(voices: [Forecast], finding: Finding) -> Bool {
  2 * voices.count(voice => expects(voice, finding)) > voices.size
}

proof fn nobody_answers_twice(voices: [Forecast], one: Finding, other: Finding) {
  require one.contradicts(other)
  claim voices.count(voice => expects(voice, one)) + voices.count(voice => expects(voice, other))
    <= voices.size

  if voices.size > 0 { nobody_answers_twice(voices[1..], one, other) }
}

proof fn speak_for_their_theories(
  academy: Academy,
  scholars: [Scholar],
  forecasts: [Forecast],
  finding: Finding,
) {
  require forecasts.size == scholars.size
  require every at, scholar in scholars {
    expects(forecasts[at], finding) == backs(academy, scholar, finding)
  }

  claim forecasts.count(voice => expects(voice, finding))
    == scholars.count(scholar => backs(academy, scholar, finding))

  if scholars.size > 0 {
    speak_for_their_theories(academy, scholars[1..], forecasts[1..], finding)
  }
}

spec fn backs(academy: Academy, scholar: Scholar, finding: Finding) -> Bool {
  academy.theory(academy.side(scholar)).predicts(finding)
}

// What somebody expects of the Day, when the noise reaches the underside of the Roof.
import ./findings { Finding, Question }
import ./theory { Theory }

pub table Arrival | finding: Finding | text: Str {
  nothing         | :nothing_comes   | "nothing"
  collapse        | :collapse_comes  | "a collapse"
  beast           | :beast_comes     | "a beast"
  god             | :god_comes       | "a god"
  visitor         | :visitor_comes   | "a visitor"
}

pub table District | finding: Finding | bearing: Finding | text: Str {
  farms            | :at_farms        | :over_farms      | "the Farms"
  town             | :at_town         | :over_town       | "Old Town"
  docks            | :at_docks        | :over_docks      | "the Docks"
}

pub table Signal | finding: Finding | reply: Finding {
  lamps          | :use_lamps       | :answers_lamps
  drums          | :use_drums       | :answers_drums
}

pub data Forecast { arrival: Arrival = :nothing, place: District? = none, greeting: Signal? = none }

pub fn Forecast.of(theory: Theory) -> Forecast {
  // What a theory expects of the Day is just what it predicts.
  claim theory.predict(:arrival)?.finding == result.arrival.finding
  claim theory.predict(:place)?.finding == result.place?.finding
  claim theory.predict(:greeting)?.finding == result.greeting?.finding

  proof every_answer_is_listed(theory)
  Forecast {
    arrival: Arrival.all.first_where(arrival => theory.predicts(arrival.finding)) else :nothing,
    place: District.all.first_where(district => theory.predicts(district.finding)),
    greeting: Signal.all.first_where(signal => theory.predicts(signal.finding)),
  }
}

pub fn Forecast.answer(self, question: Question) -> Finding? {
  match question {
    :arrival => @arrival.finding
    :place => @place?.finding
    :greeting => @greeting?.finding
    else => none
  }
}

// Every theory says what will come, and whatever it says of the Day has a row in the tables above.
proof fn every_answer_is_listed(theory: Theory) {
  claim theory.predict(:arrival) is some(prediction)
    and any arrival in Arrival.all { prediction.finding == arrival.finding }
  claim if theory.predict(:place) is some(prediction) {
    any district in District.all { prediction.finding == district.finding }
  }

  claim if theory.predict(:greeting) is some(prediction) {
    any signal in Signal.all { prediction.finding == signal.finding }
  }

  prove every finding: Finding {
    if finding.question == :arrival {
      any arrival in Arrival.all { arrival.finding == finding }
    }
  }

  prove every finding: Finding {
    if finding.question == :place {
      any district in District.all { district.finding == finding }
    }
  }

  prove every finding: Finding {
    if finding.question == :greeting {
      any signal in Signal.all { signal.finding == finding }
    }
  }
}

// What somebody expects of the Day, when the noise reaches the underside of the Roof.
import ./findings { Finding }
import ./theory { Theory }

pub table Arrival | finding: Finding | text: Str {
  nothing         | :nothing_comes   | "nothing"
  collapse        | :collapse_comes  | "a collapse"
  beast           | :beast_comes     | "a beast"
  god             | :god_comes       | "a god"
  visitor         | :visitor_comes   | "a visitor"
}

pub table District | finding: Finding | bearing: Finding | text: Str {
  farms            | :at_farms        | :over_farms      | "the Farms"
  town             | :at_town         | :over_town       | "Old Town"
  docks            | :at_docks        | :over_docks      | "the Docks"
}

pub table Signal | finding: Finding | reply: Finding {
  lamps          | :use_lamps       | :answers_lamps
  drums          | :use_drums       | :answers_drums
}

pub data Forecast { arrival: Arrival = :nothing, place: District? = none, greeting: Signal? = none }

pub fn Forecast.of(theory: Theory) -> Forecast {
  Forecast {
    arrival: Arrival.all.first_where(arrival => theory.predicts(arrival.finding)) else :nothing,
    place: District.all.first_where(district => theory.predicts(district.finding)),
    greeting: Signal.all.first_where(signal => theory.predicts(signal.finding)),
  }
}

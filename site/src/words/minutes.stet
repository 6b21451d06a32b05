// How the gazette puts a decision, a defection and the builders' work.
import ../rules/academy { Academy, Defection }
import ../rules/alteration { Alteration, Shift }
import ../rules/forecast { Arrival, District, Signal }
import ../rules/game { Decision, Game, Work }
import ../rules/ideas { Excuse }
import ../rules/theory { Theory }
import ./names { excuse_text, listed, name_of }
import ./reports { Report, report_of }

pub fn lead_story(decision: Decision, game: Game) -> Report {
  match decision {
    :endorse(school) => Report {
      headline: "The Academy backs {name_of(school)}",
      story: signatures_text(game),
    }
    :patch(school, excuse) => Report {
      headline: excuse_text(school, excuse),
      story: redrawing_text(game.academy.theory(school), excuse),
    }
    :run(trial) => report_of(game.result_of(trial) else panic("a test has its result at once"))
  }
}

// A scholar may have overruled the excuse with another in the same season.
fn redrawing_text(theory: Theory, excuse: Excuse) -> Text {
  predicted = excuse.implies.filter(finding => theory.predicts(finding))
  var text = "The diagrams are being redrawn."
  if not predicted.is_empty() { text.add(" The theory now predicts: {listed(predicted)}.") }
  text
}

fn signatures_text(game: Game) -> Text {
  signed = game.academy.press.count(
    pamphlet => pamphlet.season == game.season and pamphlet.genre == :signature
  )
  if signed == 0 {
    return "No scholar could be found to sign the endorsement, but the seal looks very well."
  }

  "The endorsement is signed by {signed.with_noun("scholar", "scholars")}, who will find it that much harder to leave."
}

// Names whichever of the three weights did most to move the scholar.
pub fn reason_for(defection: Defection) -> Text {
  (before, after) = (defection.old_doubt, defection.new_doubt)
  gains = [
    (before.facts - after.facts, "fewer unexplained facts"),
    (before.patches - after.patches, "fewer patches"),
    (before.words - after.words, "fewer words to eat"),
  ]

  (_, cause) = gains.max_by(gain => gain.0) else panic("there are three gains")
  "Doubt falls from {before.total()} to {after.total()}: {cause}."
}

table building_for(arrival: Arrival) -> Str {
  :nothing  => "ordinary housing"
  :collapse => "public umbrellas"
  :beast    => "harpoon towers"
  :god      => "temples"
  :visitor  => "guest houses"
}

pub fn works_text(works: [Work], academy: Academy) -> Text {
  if works.is_empty() {
    return "The builders have nothing to do, since every ward is ready."
  }

  // Wards share a sentence if they heed one school and have changed alike. New buildings come
  // first.
  var sentences = List<Text>()
  ordered = works.sorted_by(work => work.alteration != :new_building)
  for (school, alteration) in Set.of(ordered.map(work => (work.school, work.alteration))) {
    wards = works.count(work => work.school == school and work.alteration == alteration)
    building = building_for(academy.forecast(school).arrival)
    sentences.push("Heeding {name_of(school)}, {alteration_text(alteration, wards, building)}.")
  }

  sentences.join(" ")
}

fn alteration_text(alteration: Alteration, wards: Int, building: Str) -> Text {
  match alteration {
    :new_building => "{wards.with_noun("ward builds", "wards build")} {building}"
    :same_building(place, greeting) => {
      verb = if wards == 1 { "has" } else { "have" }
      "{wards.with_noun("ward")} that already had {building} {verb} {shifts_text(place, greeting)}"
    }
  }
}

fn shifts_text(place: Shift<District>, greeting: Shift<Signal>) -> Text {
  match (place, greeting) {
    (:taken_up(district), :taken_up(signal)) => "taken up {district.text} and {signal.name}"
    (:taken_up(district), :given_up(signal)) =>
      "taken up {district.text} and given up {signal.name}"
    (:taken_up(district), :kept) => "taken up {district.text}"
    (:given_up(district), :taken_up(signal)) =>
      "taken up {signal.name} and given up {district.text}"
    (:given_up(district), :given_up(signal)) => "given up {district.text} and {signal.name}"
    (:given_up(district), :kept) => "given up {district.text}"
    (:kept, :taken_up(signal)) => "taken up {signal.name}"
    (:kept, :given_up(signal)) => "given up {signal.name}"
    (:kept, :kept) => panic("a ward is rebuilt only for something else")
  }
}

// How the Chronicle puts a season's decision, its defections and its count.
import ../rules/academy { Defection }
import ../rules/ending { outcome }
import ../rules/findings { Question }
import ../rules/game { Decision, Game }
import ../rules/telling { Telling }
import ./names { excuse_text, name_of }
import ./shares { day_questions, ranked, shares_of }

pub fn telling_title(telling: Telling) -> Text {
  if telling.number is some(number) { "Telling {number}" } else { "Unfinished telling" }
}

// A telling that was edited by hand, or saved under other rules, may no longer reach its Day.
pub fn ending_text(telling: Telling) -> Text {
  day = telling.entries().first_where(entry => entry.stage is :over) else return "No ending"
  outcome(day).title
}

pub fn entry_title(entry: Game) -> Text {
  if entry.stage is :over { "The Day" } else { "Season {entry.season}" }
}

pub fn decision_text(decision: Decision, evening: Game) -> Text {
  match decision {
    :endorse(school) => "Endorsed {name_of(school)}."
    :patch(school, excuse) => "Gave {name_of(school)} an excuse: “{excuse_text(school, excuse)}”"
    :run(trial) => {
      result = evening.result_of(trial) else panic("a test has its result at once")
      "Paid for a test: {trial.title}. Result: {result.text}."
    }
  }
}

// Scholars share a sentence if they made the same move.
pub fn defections_text(defections: [Defection]) -> Text {
  if defections.is_empty() { return "Nobody changed sides." }
  var sentences = List<Text>()
  for (from, to) in Set.of(defections.map(defection => (defection.from, defection.to))) {
    movers = defections.filter(defection => defection.from == from and defection.to == to)
    names = joined(movers.map(mover => Text(mover.scholar.title)))
    sentences.push("{names} left {name_of(from)} for {name_of(to)}.")
  }

  sentences.join(" ")
}

fn joined(names: [Text]) -> Text {
  last = names.size - 1
  if last == 0 { names[0] } else { "{names[..last].join(", ")} and {names[last]}" }
}

pub fn count_text(entry: Game) -> Text {
  shares = shares_of(entry)
  parts = day_questions.map(question => {
    answers = ranked(shares, question).map(share => "{share.label} {share.count}")
    if answers.is_empty() { Text(no_answer_text(question)) } else { answers.join(", ") }
  })

  parts.join("; ")
}

// Everyone expects something to come, if only nothing, so just these two can go unanswered.
table no_answer_text(question: Question) -> Str {
  :place => "no place"
  else   => "no signal"
}

// How many voices give each answer about the Day, for the count and the Chronicle.
import ../rules/ending { voices, voices_for }
import ../rules/findings { Finding, Question }
import ../rules/forecast { Arrival, District, Signal }
import ../rules/game { Game }

pub const day_questions = Question.all.filter(question => question.is_about_the_day())

pub data Share { key name: Text, label: Text, finding: Finding, count: Int }

// Has every answer to all three questions, always in the same order.
pub fn shares_of(game: Game) -> List<Share> {
  everyone = voices(game)
  arrivals = Arrival.all.map(arrival => Share {
    name: arrival.name,
    label: arrival.text,
    finding: arrival.finding,
    count: everyone.count(voice => voice.arrival == arrival),
  })

  places = District.all.map(district => Share {
    name: district.name,
    label: district.text,
    finding: district.finding,
    count: voices_for(game, district),
  })

  greetings = Signal.all.map(signal => Share {
    name: signal.name,
    label: signal.name,
    finding: signal.finding,
    count: everyone.count(voice => voice.greeting == signal),
  })

  arrivals + places + greetings
}

// The answers that somebody gives to the question, with the commonest first.
pub fn ranked(shares: [Share], question: Question) -> List<Share> {
  shares
    .filter(share => share.finding.question == question and share.count > 0)
    .sorted_by(share => -share.count)
}

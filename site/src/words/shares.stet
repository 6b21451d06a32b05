// How many voices give each answer about the Day, for the count, the Day and the Chronicle.
import ../rules/count { Count, is_agreed, support }
import ../rules/drill { Drill }
import ../rules/findings { Finding, Question }
import ../rules/forecast { Arrival, District, Signal }
import ../rules/game { Game }

pub const day_questions = Question.all.filter(question => question.is_about_the_day())

pub data Share { key name: Text, label: Text, finding: Finding, count: Int, is_agreed: Bool }

// Has every answer to all three questions, always in the same order.
pub fn shares_of(game: Game) -> List<Share> {
  claim every share in result {
    share.count == support(game, share.finding)
      and share.is_agreed == is_agreed(game, share.finding)
  }

  count = Count.of(game)
  Arrival.all.map(arrival => share_of(count, arrival.finding, arrival.name, arrival.text))
    + District.all.map(place => share_of(count, place.finding, place.name, place.text))
    + Signal.all.map(signal => share_of(count, signal.finding, signal.name, signal.name))
}

fn share_of(count: Count, finding: Finding, name: Str, label: Str) -> Share {
  Share {
    name,
    label,
    finding,
    count: count.voices_for(finding),
    is_agreed: count.agrees_on(finding),
  }
}

// The answers that somebody gives to the question, with the commonest first.
pub fn ranked(shares: [Share], question: Question) -> List<Share> {
  shares
    .filter(share => share.finding.question == question and share.count > 0)
    .sorted_by(share => -share.count)
}

pub fn agreed_share(shares: [Share], question: Question) -> Share? {
  shares.first_where(share => share.finding.question == question and share.is_agreed)
}

pub fn right_share(shares: [Share], question: Question, drill: Drill) -> Share {
  shares.first_where(share => share.finding == drill.answer(question))
    else panic("every answer about the Day has a share")
}

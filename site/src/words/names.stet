// Small pieces of wording that several views share.
import ../rules/findings { Finding }
import ../rules/forecast { Forecast }
import ../rules/ideas { Excuse }
import ../rules/theory { School, Verdict }

pub fn excuse_text(school: School, excuse: Excuse) -> Text { "{school.subject} {excuse.words}." }

// A school's title, as it's written in the middle of a sentence.
pub fn name_of(school: School) -> Text { school.title.replace("The ", "the ") }

const number_words: [Str; 10] = [
  "one", "two", "three", "four", "five", "six", "seven", "eight", "nine", "ten",
]

pub fn number_word(number: Int) -> Str {
  proved require 1 <= number <= number_words.size

  number_words[number - 1]
}

pub fn listed(findings: [Finding]) -> Text { findings.map(finding => finding.text).join("; ") }

pub fn forecast_text(forecast: Forecast) -> Text {
  var text: Text = forecast.arrival.text
  if forecast.place is some(place) { text.add(", at {place.text}") }
  if forecast.greeting is some(signal) { text.add(", to be hailed with {signal.name}") }
  text
}

pub table verdict_text(verdict: Verdict) -> Str {
  :fits     => "✓ fits"
  :excused  => "✗ excused"
  :silent   => "? silent"
  :conflict => "✗ conflict"
}

// The count in each season of a telling, as a line for each answer.
import ../rules/count { all_voices, voices_to_agree }
import ../rules/drill { Drill, last_season }
import ../rules/findings { Question }
import ../rules/game { Game }
import ../words/names { number_word }
import ../words/shares { Share, day_questions, shares_of }

// An answer, and its count in each season.
data Series { key name: Text, label: Text, counts: List<Int>, is_right: Bool }

fn x_of(season: Int) -> Int { 10 + 20 * season }
fn y_of(count: Int) -> Int { 6 + 5 * (all_voices - count) }

// The right answers are marked only if a drill is given as the `truth`.
pub view Chart(evenings: List<Game>, truth: Drill?) {
  live seasons = evenings.map(evening => shares_of(evening))

  <section class="chart" aria-label="The count through the seasons">
    for question in day_questions {
      <Plot question={question} lines={series_of(@seasons, question, truth)}/>
    }
    <p>
      "Voices, by season. The dashed line is the {number_word(voices_to_agree)} that it takes to agree."
    </p>
  </section>
}

// An answer that nobody ever gave is left out, unless it's marked as the right one.
fn series_of(seasons: [List<Share>], question: Question, truth: Drill?) -> List<Series> {
  answers = seasons.first() else return []
  var lines = List<Series>()
  for at, answer in answers {
    if answer.finding.question != question { continue }
    counts = seasons.map(shares => shares[at].count)
    is_right = truth is some(drill) and drill.answer(question) == answer.finding
    if is_right or counts.sum() > 0 {
      lines.push(Series { name: answer.name, label: answer.label, counts, is_right })
    }
  }

  lines
}

view Plot(question: Question, lines: List<Series>) {
  live spoken = lines.map(line => "{line.label}: {line.counts.map(count => "{count}").join(", ")}.")

  <figure class="plot plot-{question.name}">
    <figcaption>{question.text}</figcaption>
    <svg
      viewBox="0 0 220 120"
      role="img"
      aria-label="By season. {if lines.is_empty() { "Nobody has any idea." } else { @spoken.join(" ") }}"
    >
      for count in [0, voices_to_agree, all_voices] {
        <line
          class.majority={count == voices_to_agree}
          x1="20"
          x2="219"
          y1={y_of(count)}
          y2={y_of(count)}
        />
        <text x="15" y={y_of(count) + 4} text-anchor="end">"{count}"</text>
      }
      for season in 1..=last_season {
        <text x={x_of(season)} y="117" text-anchor="middle">"{season}"</text>
      }
      for at, line in lines {
        <Curve line={line} nudge={3 * at - 3 * (lines.size - 1) / 2}/>
      }
    </svg>
    <ul>
      for line in lines {
        <li class="for-{line.name}" class.right={line.is_right}>
          if line.is_right { "✓ {line.label} (right)" } else { {line.label} }
        </li>
      }
      if lines.is_empty() { <li>"no idea"</li> }
    </ul>
  </figure>
}

// Each curve is nudged sideways, so that answers with the same count don't hide each other's dots.
view Curve(line: Series, nudge: Int) {
  live points = List.filled_by(line.counts.size, at => "{x_of(at + 1)},{y_of(line.counts[at])}")

  <g class="for-{line.name}" class.right={line.is_right} transform="translate({nudge} 0)">
    <polyline points={@points.join(" ")}/>
    for at, count in line.counts key at { <circle cx={x_of(at + 1)} cy={y_of(count)} r="2"/> }
  </g>
}

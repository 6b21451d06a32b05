// The tests that can be paid for, and what each theory has staked on them.
import ../rules/game { Trial }
import ../rules/theory { School }
import ../state

pub view Trials() {
  <div class="trials">
    for trial in Trial.all { <Proposal trial={trial}/> }
  </div>
}

view Proposal(trial: Trial) {
  live game = state.game
  live outcome = @game.result_of(trial)
  live price = trial.price.with_noun("pearl", "pearls")

  <article class="trial trial-{trial.name}">
    <h3>{trial.title}</h3>
    <p class="question">{trial.question.text}</p>
    if trial == :survey {
      <p class="hint">"A theory that fits the result knows where to wait."</p>
    }
    if trial == :hail {
      <p class="hint">"A theory that fits the result knows how to say hello."</p>
    }
    <ul>
      for school in School.all {
        prediction = @game.academy.theory(school).predict(trial.question) else continue
        <li class="school-{school.name}">
          <b>"{school.title}:"</b>
          " {prediction.finding.text}"
          if @outcome is some(outcome) {
            if outcome == prediction.finding {
              <span class="verdict-fits">" ✓"</span>
            } else {
              <span class="verdict-conflict">" ✗"</span>
            }
          }
        </li>
      }
    </ul>
    if @outcome is some(outcome) {
      <p class="outcome">"Result: {outcome.text}"</p>
    } else {
      <button
        class="primary"
        aria-label="Pay {@price}: {trial.title}"
        disabled={@game.refusal(:run(trial)) is not none}
        on.click={state.decide(:run(trial))}
      >
        if trial.price > @game.pearls { "Needs {@price}" } else { "Pay {@price}" }
      </button>
    }
  </article>
}

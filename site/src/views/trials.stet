// The tests that can be paid for, and what each theory has staked on them.
import ../rules/findings { Finding }
import ../rules/game { Trial }
import ../rules/theory { School, Theory }
import ../state
import ../words/names { listed }

pub view Trials() {
  <div class="trials">
    for trial in Trial.all { <Proposal trial={trial}/> }
  </div>
}

view Proposal(trial: Trial) {
  live game = state.game
  live outcome = @game.result_of(trial)
  live price = trial.price.with_noun("pearl", "pearls")

  <article class="trial trial-{trial.name}">
    <h3>{trial.title}</h3>
    <p class="question">{trial.question.text}</p>
    if trial == :survey {
      <p class="hint">"A theory that fits the result knows where to wait."</p>
    }
    if trial == :hail {
      <p class="hint">"A theory that fits the result knows how to say hello."</p>
    }
    <ul>
      for school in School.all {
        theory = @game.academy.theory(school)
        prediction = theory.predict(trial.question) else continue
        <li class="school-{school.name}">
          <b>"{school.title}:"</b>
          if @outcome is some(outcome) {
            <Settlement theory={theory} fact={outcome}/>
          } else {
            " {prediction.finding.text}"
          }
        </li>
      }
    </ul>
    if @outcome is some(outcome) {
      <p class="outcome">"Result: {outcome.text}"</p>
    } else {
      <button
        class="primary"
        aria-label="Pay {@price}: {trial.title}"
        disabled={@game.refusal(:run(trial)) is not none}
        on.click={state.decide(:run(trial))}
      >
        if trial.price > @game.pearls { "Needs {@price}" } else { "Pay {@price}" }
      </button>
    }
  </article>
}

// A wrong answer stays on the paper, whatever the theory has come to predict.
view Settlement(theory: Theory, fact: Finding) {
  match theory.verdict(fact) {
    :fits => { " {fact.text}" <span class="verdict-fits">" ✓"</span> }
    :conflict => {
      " {listed(theory.errors(fact))}" <span class="verdict-conflict">" ✗"</span>
    }
    :excused => {
      " {listed(theory.errors(fact))}"
      <span class="verdict-excused">" ✗ excused"</span>
    }
    :silent => {}
  }
}

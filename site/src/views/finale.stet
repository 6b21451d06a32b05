// The Day: what happened, why, and which endings are still to be found.
import ../looking
import ../rules/ending { Ending, outcome }
import ../rules/findings { Question }
import ../state
import ../words/endings { epilogue_of }
import ../words/shares { Share, agreed_share, day_questions, right_share, shares_of }
import ./papers { open_chronicle }
import ./questions

pub view Finale() {
  live ending = outcome(state.game)
  live epilogue = epilogue_of(state.game)
  live shares = shares_of(state.game)

  <p class="kicker">"The probe comes through"</p>
  <h2>{@ending.title}</h2>
  <p class="story">{@epilogue.story}</p>
  <p class="log"><b>"Mission log: "</b> {@epilogue.log}</p>
  <dl>
    for question in day_questions { <Comparison question={question} shares={@shares}/> }
  </dl>
  <footer>
    <div>
      <h3>"Endings found: {state.endings.size} of {Ending.all.size}"</h3>
      <ul class="endings">
        for other in Ending.all {
          if state.endings.has(other) { <li class="found">{other.title}</li> } else { <li>"?"</li> }
        }
      </ul>
    </div>
    <button on.click={open_chronicle()}>"Open the Chronicle"</button>
    if looking.look is none {
      <button class="primary" on.click={questions.play_again()}>"Play again"</button>
    }
  </footer>
}

view Comparison(question: Question, shares: List<Share>) {
  live truth = right_share(shares, question, state.game.drill)

  <div>
    <dt>{question.text}</dt>
    match agreed_share(shares, question) {
      some(answer) if answer.finding == @truth.finding => <dd class="verdict-fits">
        "✓ Most expected {answer.label}."
      </dd>
      some(answer) => <dd class="verdict-conflict">
        "✗ Most expected {answer.label}, but it was {@truth.label}."
      </dd>
      none => <dd class="verdict-conflict">"✗ Nothing was agreed. It was {@truth.label}."</dd>
    }
  </div>
}

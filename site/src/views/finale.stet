// The Day: what happened, why, and which endings are still to be found.
import ../looking
import ../rules/count { Count }
import ../rules/ending { Ending, outcome }
import ../rules/findings { Question }
import ../state
import ../words/endings { epilogue_of }
import ./papers { open_chronicle }
import ./questions

pub view Finale() {
  live drill = state.game.drill
  live ending = outcome(state.game)
  live epilogue = epilogue_of(state.game)
  live consensus = Count.of(state.game).consensus()

  <p class="kicker">"The probe comes through"</p>
  <h2>{@ending.title}</h2>
  <p class="story">{@epilogue.story}</p>
  <p class="log"><b>"Mission log: "</b> {@epilogue.log}</p>
  <dl>
    <Comparison question={:arrival} expected={@consensus.arrival?.text} truth="a visitor"/>
    <Comparison question={:place} expected={@consensus.place?.text} truth={@drill.site.text}/>
    <Comparison
      question={:greeting}
      expected={@consensus.greeting?.name}
      truth={@drill.listens_for.name}
    />
  </dl>
  <footer>
    <div>
      <h3>"Endings found: {state.endings.size} of {Ending.all.size}"</h3>
      <ul class="endings">
        for other in Ending.all {
          if state.endings.has(other) { <li class="found">{other.title}</li> } else { <li>"?"</li> }
        }
      </ul>
    </div>
    <button on.click={open_chronicle()}>"Open the Chronicle"</button>
    if looking.look is none {
      <button class="primary" on.click={questions.play_again()}>"Play again"</button>
    }
  </footer>
}

view Comparison(question: Question, expected: Str?, truth: Str) {
  <div>
    <dt>{question.text}</dt>
    match expected {
      some(answer) if answer == truth => <dd class="verdict-fits">"✓ Most expected {answer}."</dd>
      some(answer) => <dd class="verdict-conflict">
        "✗ Most expected {answer}, but it was {truth}."
      </dd>
      none => <dd class="verdict-conflict">"✗ Nothing was agreed. It was {truth}."</dd>
    }
  </div>
}

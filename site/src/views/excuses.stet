// The excuses that a theory could be given, with all that each one would change.
import widgets/dialog
import ../rules/forecast { Forecast }
import ../rules/ideas { Excuse, Idea }
import ../rules/theory { School }
import ../state
import ../words/names { excuse_text, forecast_text, listed, name_of }
import ./figures { Doodle }

live academy = state.game.academy

pub view ExcusePicker(school: School, on.close) {
  live theory = @academy.theory(school)
  live facts = @academy.findings()

  // Excuses for the latest unexplained facts come first.
  live excuses = @theory.excuses(@facts).sorted_by(excuse => {
    latest = @facts.find_last_where(fact => excuse.implies.has(fact) and not @theory.predicts(fact))
    -(latest else panic("an excuse on offer explains a fact"))
  })

  <dialog.Dialog class="excuses" aria-label="Excuses" on.close={on.close()}>
    <header>
      <div>
        <h2>"An excuse for {name_of(school)}"</h2>
        <p>
          "A patch overrules what came before it, brings predictions of its own, and never comes off."
        </p>
      </div>
      <button on.click={on.close()}>"Cancel"</button>
    </header>
    <div class="offers">
      for excuse in @excuses key excuse.name {
        <Offer
          school={school}
          excuse={excuse}
          on.choose={
            state.decide(:patch(school, excuse))
            on.close()
          }
        />
      }
    </div>
  </dialog.Dialog>
}

view Offer(school: School, excuse: Excuse, on.choose) {
  live before = @academy.theory(school)
  live after = @before.with_patch(excuse)
  live facts = @academy.findings()
  live explained = @facts.filter(fact => @after.predicts(fact) and not @before.predicts(fact))
  live contradicted = @facts.filter(fact => Idea.patch(excuse).contradicts(fact))
  live risked = excuse.implies.filter(finding => {
    not finding.question.is_about_the_day()
      and @facts.all(fact => fact.question != finding.question)
  })

  <button
    class="offer plain"
    aria-label={excuse_text(school, excuse)}
    aria-describedby="effects-{excuse.name}"
    on.click={on.choose()}
  >
    <Doodle excuse={excuse}/>
    <strong>{excuse_text(school, excuse)}</strong>
    <span class="effects" id="effects-{excuse.name}">
      <span class="verdict-fits">"Explains: {listed(@explained)}"</span>
      if not @contradicted.is_empty() {
        <span class="verdict-conflict">"Conflicts with: {listed(@contradicted)}"</span>
      }
      if not @risked.is_empty() { <span>"Also predicts: {listed(@risked)}"</span> }
      if Forecast.of(@after) != Forecast.of(@before) {
        <span class="new-day">"Would now expect {forecast_text(Forecast.of(@after))}"</span>
      }
    </span>
  </button>
}

// The five theories, and the one that is open on the desk.
import widgets/tabs
import ../rules/ideas { Idea }
import ../rules/theory { School }
import ../state
import ../words/names { excuse_text, forecast_text, listed, name_of, verdict_text }
import ./consequences { Consequences }
import ./excuses { ExcusePicker }
import ./figures { Diagram }
import ./portrait { Portrait }

live academy = state.game.academy

// Until the player picks a theory, the endorsed one is open.
pub view Theories(edit picked: School?) {
  live open_school = @picked else @academy.endorsed

  <tabs.Tabs
    id="schools"
    class="schools"
    aria-label="Theories"
    items={School.all}
    selected={@open_school}
    on.select={@picked = value}
  >
    view label(school) { <Cover school={school}/> }
  </tabs.Tabs>
  <tabs.Panel id="schools"><Treatise school={@open_school}/></tabs.Panel>
}

view Cover(school: School) {
  live verdict = @academy.theory(school).verdict(state.game.news())
  live followers = @academy.followers(school)

  <span class="cover school-{school.name}">
    <strong>{school.title}</strong>
    <span
      class="followers"
      role="img"
      aria-label={@followers.size.with_noun("scholar", "scholars")}
    >
      for scholar in @followers { <Portrait scholar={scholar}/> }
      if @followers.is_empty() { "no scholars" }
    </span>
    <span class="verdict verdict-{@verdict.name}">"News: {verdict_text(@verdict)}"</span>
    if school == @academy.endorsed { <span class="seal">"Endorsed"</span> }
  </span>
}

view Treatise(school: School) {
  live theory = @academy.theory(school)
  live facts = @academy.findings()
  live silences = @facts.filter(fact => @theory.verdict(fact) == :silent)

  <article class="treatise school-{school.name}">
    <header>
      <p class="forecast">
        "On the Day it expects " <strong>{forecast_text(@academy.forecast(school))}</strong> "."
      </p>
      <Choices school={school}/>
    </header>
    <Diagram key={school.name} school={school}/>
    <div class="ideas">
      <h3>"Claims and predictions"</h3>
      <ol>
        for at, idea in @theory.ideas() key at {
          <li>
            <Statement school={school} idea={idea}/>
            <Consequences findings={idea.implies()} theory={@theory} facts={@facts}/>
          </li>
        }
      </ol>
      if not @silences.is_empty() {
        <p class="silences">"It is silent on: {listed(@silences)}."</p>
      }
    </div>
  </article>
}

view Statement(school: School, idea: Idea) {
  match idea {
    :tenet(tenet) => <p class="statement">{tenet.text}</p>
    :patch(excuse) => <p class="statement patch">{excuse_text(school, excuse)}</p>
  }
}

view Choices(school: School) {
  var is_picking = false
  live is_closed = state.game.stage is not :deciding
  live recourse = @academy.theory(school).recourse(@academy.findings())

  // Another tab may make the season's decision while the excuses are open.
  task close_picker {
    run while @is_closed

    @is_picking = false
  }

  <div class="row choices">
    <button disabled={@is_closed or @recourse != :on_offer} on.click={@is_picking = true}>
      match @recourse {
        :needless => "Nothing to excuse"
        :on_offer => "Attach an excuse"
        :spent => "No excuses left"
      }
    </button>
    <button class="primary" disabled={@is_closed} on.click={state.decide(:endorse(school))}>
      if school == @academy.endorsed {
        "Stand by {name_of(school)}"
      } else {
        "Endorse {name_of(school)}"
      }
    </button>
  </div>
  if @is_picking {
    <ExcusePicker school={school} on.close={@is_picking = false}/>
  }
}

// The record of a telling, with an entry for each decided season and for its Day.
import ../looking
import ../rules/ending { outcome }
import ../rules/game { Game }
import ../rules/telling { Telling }
import ../state
import ../words/entries { count_text, decision_text, defections_text, entry_title, telling_title }
import ./chart { Chart }
import ./questions
import ./sharing { Sharing }
import ./tellings { Tellings }

live has_finished = state.save.finished_count() > 0

pub view Chronicle() {
  live telling = looking.chosen
  live entries = @telling.entries()

  <section id="chronicle" class="chronicle" aria-label="Tellings and their entries" tabindex="-1">
    <Sharing/>
    <Tellings/>
    <h2>{telling_title(@telling)}</h2>
    if @entries.is_empty() {
      <p class="blank">
        "Nothing has been decided yet. Each season gets its entry here once it is."
      </p>
    } else {
      <Chart
        evenings={@entries.filter(entry => entry.stage is not :over)}
        truth={if @has_finished { @telling.drill } else { none }}
      />
    }
    <ol class="entries">
      for at, entry in @entries key at { <Entry telling={@telling} at={at} entry={entry}/> }
    </ol>
  </section>
}

view Entry(telling: Telling, at: Int, entry: Game) {
  live title = entry_title(entry)
  live is_shown = looking.look is some(look) and look.telling == telling and look.at == at

  <li class="annal" aria-current={@is_shown}>
    <header>
      <h3>{@title}</h3>
      <button
        class="small"
        aria-label="Look back: {@title}"
        on.click={looking.look_back(telling, at)}
      >
        "Look back"
      </button>
      if @has_finished and entry.stage is not :over {
        <button
          class="small"
          aria-label="Decide again: {@title}"
          on.click={questions.ask_to_decide_again(telling, entry.season)}
        >
          "Decide again"
        </button>
      }
    </header>
    <dl>
      if entry.stage is :adjourned(minutes) {
        <Line label="News" text={entry.news().text}/>
        <Line label="Decision" text={decision_text(minutes.decision, entry)}/>
        <Line label="Sides" text={defections_text(minutes.defections)}/>
      } else {
        <Line label="Ending" text={outcome(entry).title}/>
      }
      <Line label="Count" text={count_text(entry)}/>
    </dl>
  </li>
}

view Line(label: Str, text: Str) { <div><dt>{label}</dt><dd>{text}</dd></div> }

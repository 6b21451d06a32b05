// The top of the desk, which has this season's observation until a decision has been made.
import ../rules/drill { last_season }
import ../rules/game { foresight_prize, stipend }
import ../state
import ../words/names { name_of }
import ../words/reports { report_of }
import ./finale { Finale }
import ./gazette { Gazette }

pub view Bulletin() {
  <section id="bulletin" class="bulletin" aria-label="Bulletin" tabindex="-1">
    match state.game.stage {
      :deciding => <Observation/>
      :adjourned(minutes) => <Gazette minutes={minutes}/>
      :over => <Finale/>
    }
  </section>
}

view Observation() {
  live game = state.game
  live report = report_of(@game.news())
  live endorsed = name_of(@game.academy.endorsed)

  <p class="kicker">"Observed: {@game.news().text}"</p>
  <h2>{@report.headline}</h2>
  <p>{@report.story}</p>
  <p class="prompt">
    if @game.was_foreseen {
      "The city pays {stipend + foresight_prize} pearls, since {@endorsed} foresaw this. "
    } else if @game.season > 1 {
      "The city pays only {stipend} pearl, since {@endorsed} did not foresee this. "
    } else {
      "You lead the Academy. In {last_season} seasons the drill comes through, and the ending depends on what everyone expects. "
    }
    <strong>"Choose one: endorse a theory, attach an excuse, or pay for a test."</strong>
  </p>
}

// The newspaper that reports what came of a season's decision.
import ../looking
import ../rules/drill { last_season }
import ../rules/game { Minutes }
import ../rules/scholars { Pamphlet }
import ../state
import ../words/minutes { lead_story, reason_for, works_text }
import ../words/names { name_of }
import ../words/pamphlets { excerpt_of }
import ./portrait { Portrait }

pub view Gazette(minutes: Minutes) {
  live game = state.game
  live lead = lead_story(minutes.decision, @game)
  live printed = @game.academy.press.filter(pamphlet => pamphlet.season == @game.season)

  <header>
    <div>
      <p class="kicker">"The Evening Bubble"</p>
      <h2>{@lead.headline}</h2>
      <p class="story">{@lead.story}</p>
    </div>
    if looking.look is none {
      <button class="primary" on.click={state.go_on()}>
        if @game.season == last_season { "Wait for the Day" } else { "Next season" }
      </button>
    }
  </header>
  <ul class="quarrels">
    for at, pamphlet in @printed key at {
      match pamphlet.genre {
        :signature => continue
        :defense => <Item pamphlet={pamphlet} deed="defends {name_of(pamphlet.school)}"/>
        :insult => <Item pamphlet={pamphlet} deed="insults {name_of(pamphlet.school)}"/>
        :conversion(left) => {
          defection =
            minutes.defections.first_where(it => it.scholar == pamphlet.author) else continue
          <Item
            pamphlet={pamphlet}
            deed="leaves {name_of(left)} for {name_of(pamphlet.school)}"
            reason={reason_for(defection)}
          />
        }
      }
    }
  </ul>
  <p class="works">{works_text(minutes.works, @game.academy)}</p>
}

view Item(pamphlet: Pamphlet, deed: Text, reason: Text = "") {
  <li class="school-{pamphlet.school.name}">
    <Portrait scholar={pamphlet.author}/>
    <div>
      <b>"{pamphlet.author.title} " <span>{deed}</span></b>
      <q>{excerpt_of(pamphlet, state.game.academy).quote}</q>
      if not reason.is_empty() { <small>{reason}</small> }
    </div>
  </li>
}

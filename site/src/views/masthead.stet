import ../rules/drill { last_season }
import ../state

pub view Masthead() {
  <header class="masthead">
    <h1>"The Noise in the Ceiling"</h1>
    <p class="season">
      if state.game.stage is :over {
        "The Day"
      } else {
        "Season {state.game.season} of {last_season}"
      }
    </p>
    <p class="purse">{state.game.pearls.with_noun("pearl", "pearls")}</p>
  </header>
}

// The title, the calendar, the purse, and the buttons that aren't moves in the game.
import icons { Icon }
import ../rules/drill { last_season }
import ../state
import ./help { Help }
import ./hum { HumSwitch }
import ./questions

pub view Masthead() {
  var is_helping = false

  <header class="masthead">
    <h1>"The Noise in the Ceiling"</h1>
    <p class="season">
      if state.game.stage is :over {
        "The Day"
      } else {
        "Season {state.game.season} of {last_season}"
      }
    </p>
    <p class="purse">{state.game.pearls.with_noun("pearl", "pearls")}</p>
    <div class="tools">
      <button class="small" on.click={@is_helping = true}>"How to play"</button>
      <HumSwitch/>
      <button
        class="ghost icon small"
        aria-label="New game"
        data-tip="New game"
        on.click={questions.ask_to_start_over()}
      >
        <Icon name={icons.rotate_ccw}/>
      </button>
    </div>
  </header>
  if @is_helping { <Help on.close={@is_helping = false}/> }
}

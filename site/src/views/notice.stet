// Tells the player why their game and endings aren't there.
import ../state

pub view UnreadSaveNotice() {
  <div class="alert warning unread" role="alert">
    <p>"Your saved game couldn't be read, so this is a new game. The old save has been kept."</p>
    <button class="small" on.click={state.dismiss_notice()}>"Dismiss"</button>
  </div>
}

// Tells the player why the page didn't open on the game that they expected.
import ../state

pub view Notices() {
  <div class="notices">
    if state.has_unread_notice {
      <Notice
        kind="unread"
        text="Your saved game couldn't be read, so this is a new game. The old save has been kept."
        on.dismiss={state.dismiss_notice()}
      />
    }
    if state.has_bad_link {
      <Notice
        kind="bad-link"
        text="That link doesn't name a drill."
        on.dismiss={state.forget_link()}
      />
    }
  </div>
}

view Notice(kind: Literal, text: Str, on.dismiss) {
  <div class="alert warning {kind}" role="alert">
    <p>{text}</p>
    <button class="small" on.click={on.dismiss()}>"Dismiss"</button>
  </div>
}

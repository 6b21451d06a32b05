// Tells the player why the page doesn't show the game that they expected.
import ../state

pub view Notices() {
  <div class="notices">
    if state.has_unread_notice {
      <Notice
        kind="unread"
        text="Your saved game couldn't be read, so this is a new game. The old save has been kept."
        on.dismiss={state.dismiss_unread_notice()}
      />
    }
    if state.has_bad_link {
      <Notice
        kind="bad-link"
        text="That link doesn't name a drill."
        on.dismiss={state.forget_link()}
      />
    }
    if state.has_drill_notice {
      <Notice
        kind="new-drill"
        text="Another tab has started drill {state.seed}."
        on.dismiss={state.dismiss_drill_notice()}
      />
    }
  </div>
}

view Notice(kind: Literal, text: Str, on.dismiss) {
  <div class="alert warning {kind}" role="alert">
    <p>{text}</p>
    <button class="small" on.click={on.dismiss()}>"Dismiss"</button>
  </div>
}

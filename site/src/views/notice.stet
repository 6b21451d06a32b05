// Tells the player why the page doesn't show the game that they expected.
import ../following
import ../notices
import ../state

pub view Notices() {
  <div class="notices">
    if notices.notice == :unread_save {
      <Notice
        kind="unread"
        text="Your saved game couldn't be read, so this is a new game. The old save has been kept."
        on.dismiss={notices.dismiss()}
      />
    }
    if following.link is :bad {
      <Notice
        kind="bad-link"
        text="That link doesn't name a drill."
        on.dismiss={following.dismiss_bad_link()}
      />
    }
    if notices.notice == :new_drill {
      <Notice
        kind="new-drill"
        text="Another tab has started drill {state.seed}."
        on.dismiss={notices.dismiss()}
      />
    }
  </div>
}

view Notice(kind: Literal, text: Str, on.dismiss) {
  <div class="alert warning {kind}" role="alert">
    <p>{text}</p>
    <button class="small" on.click={on.dismiss()}>"Dismiss"</button>
  </div>
}

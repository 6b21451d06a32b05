// Names the drill, and copies a link to it.
import browser
import ../rules/link { link_to }
import ../state

type Outcome = copied | refused(link: Text)

pub view Sharing() {
  var outcome: Outcome? = none

  action copy_link() {
    restart if running

    claim never uses Storage

    @outcome = none
    link = link_to(window.location.origin + window.location.pathname, state.seed)
    @outcome = if await Clipboard.write(link) { :copied } else { :refused(link) }
  }

  <header class="sharing">
    <h2>"Drill {state.seed}"</h2>
    <button class="small" on.click={copy_link()}>"Copy a link"</button>
    <p role="status">
      match @outcome {
        some(:copied) => "Link copied"
        some(:refused(_)) => "The browser wouldn't copy the link, so here it is to copy by hand."
        none => ""
      }
    </p>
    if @outcome is some(:refused(link)) {
      // It's plain text, which wraps where a field would scroll.
      <code tabindex="0" on.mount={select_while_focused(element)}>{link}</code>
    }
  </header>
}

// The keyboard has no other way to select plain text.
fn select_while_focused(element: HTMLElement) {
  element.on_focus(_ => {
    if window.get_selection() is some(selection) { selection.select_all_children(element) }
  })

  element.focus()
}

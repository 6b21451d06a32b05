// Where the focus and the window go when the page comes to show another game.
import ./looking
import ./state

// Each step is answered in the bulletin, which may have been scrolled out of sight.
pub action show_bulletin() {
  restart if running

  await next_draw()
  Window.focus(if looking.look is none { "bulletin" } else { "banner" })

  // A gazette may be taller than the room below the city, so it's shown from its headline.
  if state.game.stage is :adjourned(_) {
    Window.scroll_to("bulletin")
  } else {
    Window.scroll_into_view("bulletin")
  }
}

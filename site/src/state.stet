// The game in progress, which is kept in the browser's storage.
import storage
import ./rules/game { Decision }
import ./rules/save { Save }

var first_save = Save(new_seed())
live slot = storage.slot("ceiling", @first_save)

pub live game = @slot.value.game()
pub live seed = @slot.value.seed
pub live endings = @slot.value.endings

fn new_seed() -> u32 { u32.wrap(Random.below(1_000_000_000)) }

pub fn decide(decision: Decision) {
  @slot.change(save => save.decide(decision))
  show_bulletin()
}

pub fn go_on() {
  @slot.change(save => save.go_on())
  show_bulletin()
}

pub fn start_over() {
  next_seed = new_seed()
  @slot.change(save => save.start_over(next_seed))
  show_bulletin()
}

// Each step is answered in the bulletin, which may have been scrolled out of sight.
action show_bulletin() {
  restart if running

  await next_draw()
  Window.focus("bulletin")
  Window.scroll_into_view("bulletin")
}

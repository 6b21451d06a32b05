// The game in progress, which is kept in the browser's storage, and the steps that change it. A
// step is a decision, going on, deciding again or starting again.
import storage
import ./focus
import ./following
import ./looking
import ./notices
import ./rules/drill { Season }
import ./rules/game { Decision }
import ./rules/save { Save }
import ./rules/telling { Telling }

var first_save = Save(if following.link is :unopened(seed) { seed } else { new_seed() })
live slot = storage.slot("ceiling", @first_save, on.outside_change: after_other_tab())

pub live save = @slot.value
pub live present = @slot.value.game()

// The game that the page shows.
pub live game = if looking.look is some(look) { look.game() } else { @present }
pub live seed = @slot.value.seed
pub live endings = @slot.value.endings

fn new_seed() -> u32 { u32.wrap(Random.below(1_000_000_000)) }

// The first game is saved at once, so that its drill outlasts a reload. Text that can't be read may
// be a newer release's save, so it's left alone until the player takes a step.
task open_save {
  if not @slot.is_unreadable {
    if @slot.found is none { @slot.set(@first_save) }
    if following.link is :unopened(seed) { open_link(seed) }
  }

  notices.after_opening(@seed, is_unreadable: @slot.is_unreadable)
}

// A game of the linked drill goes on, and any other gives way unasked only if it's unplayed.
fn open_link(seed: u32) {
  // A change reads the save again, which is slow if it's large, so a played game is spared that.
  if @seed != seed and @save.is_unplayed() {
    // The change is made to the newest save, in which another tab may have just played.
    @slot.change(newest => if newest.is_unplayed() { newest.start_over(seed) })
  }

  following.wait_or_close(@seed)
}

pub fn decide(decision: Decision) { take_step(save => save.decide(decision)) }

pub fn go_on() { take_step(save => save.go_on()) }

pub fn decide_again(telling: Telling, season: Season) {
  take_step(save => save.decide_again(telling, season))
}

pub fn start_over() {
  next_seed = new_seed()
  take_step(save => save.start_over(next_seed))
}

pub fn accept_link() {
  :waiting(next_seed) = following.link else return
  take_step(save => save.start_over(next_seed))
}

// A step is meant for the game on the screen. If the browser froze this tab while another played
// on, the step is dropped, and the slot reports the other tab's instead.
fn take_step(step: pure fn(edit Save)) {
  shown = copy @slot.value
  is_taken = @slot.change(save => {
    if save != shown { return false }
    step(edit save)
    true
  })

  if is_taken { after_own_step() }
  focus.show_bulletin()
}

fn after_own_step() {
  looking.after_any_step()
  notices.after_own_step(@seed)
  following.after_own_step()
}

fn after_other_tab() {
  looking.after_any_step()
  notices.after_other_tab(@seed, has_save: @slot.found is not none)
  following.wait_or_close(@seed)
}

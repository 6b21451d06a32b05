// The game in progress, which is kept in the browser's storage.
import router
import storage
import web
import ./rules/drill { Season }
import ./rules/game { Decision }
import ./rules/link { seed_named }
import ./rules/save { Save }
import ./rules/telling { Look, Telling }

// What the address gives as a drill's number, until that link has been dealt with.
live linked_value = router.query(link.parameter)
live linked_seed = seed_named(@linked_value else "")
pub live has_bad_link = @linked_value is not none and @linked_seed is none

var first_save = Save(@linked_seed else new_seed())
live slot = storage.slot("ceiling", @first_save, on.outside_change: follow_other_tab())

// Whether to say that the page opened on a save that it couldn't read. A step in any tab ends that.
pub var has_unread_notice = false

// Whether to say that another tab has started the present drill. A step in any tab ends that too.
pub var has_drill_notice = false

// The drill as this tab last knew it, by which it tells that another has started a different one.
var known_seed: u32? = none

// The linked drill, while its link waits for an answer.
pub var offered_seed: u32? = none

// The entry that's being looked back at, if any. It isn't saved.
pub var look: Look? = none

// The telling whose entries the Chronicle shows, if the player has picked one since the last step.
var picked: Telling? = none
pub live chosen = @picked else @slot.value.present()

pub live save = @slot.value
pub live present = @slot.value.game()

// The game that the page shows.
pub live game = if @look is some(look) { look.game() } else { @present }
pub live seed = @slot.value.seed
pub live endings = @slot.value.endings

fn new_seed() -> u32 { u32.wrap(Random.below(1_000_000_000)) }

// The first game is saved at once, so that its drill outlasts a reload. Text that can't be read may
// be a newer release's save, so it's left alone until the player makes a move.
task open_save {
  @has_unread_notice = @slot.is_unreadable
  if not @slot.is_unreadable {
    if @slot.found is none { @slot.set(@first_save) }
    if @linked_seed is some(seed) { open_link(seed) }
  }

  @known_seed = @seed
}

// A game of the linked drill goes on, and any other gives way unasked only if it's unplayed.
fn open_link(seed: u32) {
  if @seed != seed and @save.is_unplayed() {
    @slot.change(save => if save.is_unplayed() { save.start_over(seed) })
  }

  offer_link()
}

// Only a link that names no drill, or the one that's being played, goes without an answer.
fn offer_link() {
  if @linked_seed is some(seed) and seed != @seed { @offered_seed = seed } else { forget_link() }
}

pub fn accept_link() {
  next_seed = @offered_seed else return
  take_step(save => save.start_over(next_seed))
}

// A link that stayed in the address would be followed again at each reload.
pub fn forget_link() {
  @offered_seed = none
  if @linked_value is none { return }

  // An Href can't have a backslash, so an address with one loses the rest of its query too.
  address = Href.on_this_site(router.url) else "/"
  router.replace(web.with_query_param(address, link.parameter, none))
}

pub fn dismiss_unread_notice() { @has_unread_notice = false }

pub fn dismiss_drill_notice() { @has_drill_notice = false }

pub fn decide(decision: Decision) { take_step(save => save.decide(decision)) }

pub fn go_on() { take_step(save => save.go_on()) }

pub fn decide_again(telling: Telling, season: Season) {
  take_step(save => save.decide_again(telling, season))
}

pub fn start_over() {
  next_seed = new_seed()
  take_step(save => save.start_over(next_seed))
}

// A step is meant for the game on the screen. If the browser froze this tab while another played
// on, the step is dropped, and the slot reports the other tab's instead.
fn take_step(step: pure fn(edit Save)) {
  shown = copy @slot.value
  is_taken = @slot.change(save => {
    if save != shown { return false }
    step(edit save)
    true
  })

  if is_taken {
    follow_step()
    forget_link()
  }

  show_bulletin()
}

fn follow_other_tab() {
  // Clearing the storage changes the drill too, but no tab has started that one.
  is_new_drill = @known_seed != @seed and @slot.found is not none
  follow_step()
  @has_drill_notice = is_new_drill
  offer_link()
}

// A step in any tab brings this one to the present.
fn follow_step() {
  (@has_unread_notice, @has_drill_notice) = (false, false)
  (@look, @picked) = (none, none)
  @known_seed = @seed
}

pub fn choose(telling: Telling) {
  claim never uses Storage

  @picked = telling
}

pub fn look_back(telling: Telling, at: Int) {
  claim never uses Storage

  @look = Look.of(telling, at)
  show_bulletin()
}

pub fn step_look(steps: Int) {
  claim never uses Storage

  if edit @look is some(look) { look.step(steps) }
}

pub fn back_to_present() {
  claim never uses Storage

  @look = none
  show_bulletin()
}

// Each step is answered in the bulletin, which may have been scrolled out of sight.
action show_bulletin() {
  restart if running

  await next_draw()
  Window.focus(if @look is none { "bulletin" } else { "banner" })

  // A gazette may be taller than the room below the city, so it's shown from its headline.
  if @game.stage is :adjourned(_) {
    Window.scroll_to("bulletin")
  } else {
    Window.scroll_into_view("bulletin")
  }
}

// Looking back: the telling that the Chronicle lists, and the entry that the page shows in place of
// the present. Neither is saved.
import ./focus
import ./rules/telling { Look, Telling }
import ./state

// The entry that's being looked back at, if any.
pub var look: Look? = none

// The telling whose entries the Chronicle shows, if the player has picked one since the last step.
var picked: Telling? = none
pub live chosen = @picked else state.save.present()

pub fn choose(telling: Telling) {
  claim never uses Storage

  @picked = telling
}

pub fn look_back(telling: Telling, at: Int) {
  claim never uses Storage

  @look = Look.of(telling, at)
  focus.show_bulletin()
}

pub fn move_by(offset: Int) {
  claim never uses Storage

  if edit @look is some(look) { look.move_by(offset) }
}

pub fn back_to_present() {
  claim never uses Storage

  @look = none
  focus.show_bulletin()
}

// A step in any tab brings this one to the present.
pub fn after_any_step() { (@look, @picked) = (none, none) }

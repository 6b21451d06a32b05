// When to tell the player that the saved game isn't the one that they left. A notice stays until
// it's dismissed, or until a step in any tab. A bad link's notice goes by following.link instead.

// Either the page opened on a save that it couldn't read, or another tab started the present drill.
pub type Notice = unread_save | new_drill

pub var notice: Notice? = none

// The drill as this tab last knew it, by which it tells that another has started a different one.
var known_seed: u32? = none

pub fn after_opening(seed: u32, is_unreadable: Bool) {
  @known_seed = seed
  if is_unreadable { @notice = :unread_save }
}

pub fn after_own_step(seed: u32) { (@notice, @known_seed) = (none, seed) }

// Clearing the storage changes the drill too, but leaves no save, since no tab started that one.
pub fn after_other_tab(seed: u32, has_save: Bool) {
  @notice = if has_save and seed != @known_seed { :new_drill } else { none }
  @known_seed = seed
}

pub fn dismiss() { @notice = none }

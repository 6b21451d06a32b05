// What has become of the link that the page was opened by. It stays in the address until it's
// closed, so that a reload opens it anew.
import router
import web
import ./rules/link { parameter, seed_named }

// A bad link names no drill. A good one is opened with the page, unless the save can't be read, and
// is then either closed or left waiting for the player's answer.
pub type Link = absent | bad | unopened(seed: u32) | waiting(seed: u32)

var waiting_seed: u32? = none

pub live link: Link = match (@waiting_seed, router.query(parameter)) {
  (some(seed), _) => :waiting(seed)
  (none, some(value)) => if seed_named(value) is some(seed) { :unopened(seed) } else { :bad }
  (none, none) => :absent
}

// Only a link that names no drill, or the one that's being played, goes without an answer.
pub fn wait_or_close(played_seed: u32) {
  match @link {
    :unopened(seed) | :waiting(seed) if seed != played_seed => @waiting_seed = seed
    else => close()
  }
}

// The player has either followed the link, or played on without it.
pub fn after_own_step() { close() }

pub fn decline() { close() }

// Its notice shows for as long as it's in the address.
pub fn dismiss_bad_link() { clean_address() }

fn close() {
  @waiting_seed = none
  clean_address()
}

// A link that stayed in the address would be followed again at each reload.
fn clean_address() {
  if router.query(parameter) is none { return }

  // An Href can't have a backslash, so an address with one loses the rest of its query too.
  address = Href.on_this_site(router.url) else "/"
  router.replace(web.with_query_param(address, parameter, none))
}

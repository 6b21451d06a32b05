// Several tabs of one browser take turns, and each is compared with a plain model after every move.
import random
import test_tabs { BrowserTab, css }
import ./helpers { open_page, open_save, save_of, stored_save }
import ./rules/fixtures { road_of }
import ./rules/game { Decision }
import ./rules/save { Save }

with test_tabs

// In a tab that's asking about a link, `play` and `new_game` say yes, and `decline` says no. In any
// other, `decline` dismisses the notice.
type Move = open_7 | open_8 | play | new_game | decline

const moves: List<Move> = [:open_7, :open_8, :play, :play, :play, :play, :new_game, :decline]

// What a tab should have: the link that waits for its answer, and the drill that its notice names.
data Model { link: u32? = none, notice: u32? = none }

fn take_a_step(tab: BrowserTab) {
  onward = css(".bulletin .primary")
  tab.click(if tab.is_visible(onward) { onward } else { css(".choices .primary") })
  if tab.is_visible("Start again") { tab.click("Start again") }
}

// Makes the move, and gives what that tab should have afterward.
fn make(move: Move, tab: BrowserTab, model: Model) -> Model {
  save = stored_save(tab)
  match (move, model.link) {
    (:open_7 | :open_8, _) => {
      seed: u32 = if move == :open_7 { 7 } else { 8 }
      tab.visit("/?drill={seed}")
      if save.seed != seed and not save.is_unplayed() {
        expect stored_save(tab) == save
        return Model { link: seed }
      }

      expect stored_save(tab).seed == seed
    }
    (:decline, some(_)) => {
      tab.click("Keep playing")
      expect stored_save(tab) == save
      return Model { notice: model.notice }
    }
    (:decline, none) => {
      if model.notice is not none { tab.click("Dismiss") }
      expect stored_save(tab) == save
    }
    (_, some(seed)) => {
      tab.click("Follow the link")
      expect stored_save(tab).seed == seed and stored_save(tab).is_unplayed()
    }
    (:play, none) => take_a_step(tab)
    (:new_game, none) => for press in ["New game", "Start again"] { tab.click(press) }
  }

  Model {}
}

fn expect_as_modeled(tab: BrowserTab, model: Model, save: Save) {
  expect tab.texts(css(".notices p"))
    == if model.notice is some(drill) {
      ["Another tab has started drill {drill}."]
    } else {
      List<Text>()
    }

  seed = model.link else {
    expect tab.count(css("dialog")) == 0 and tab.address() == "/"
    return
  }

  title = if save.game().stage is :over { "Leave this drill?" } else { "Abandon this game?" }
  loss = match save.finished_count() {
    0 => Text("")
    1 => ", and lose 1 finished telling of this one"
    count => ", and lose {count} finished tellings of this one"
  }

  expect tab.texts(css("dialog h2")) == [title] and tab.address() == "/?drill={seed}"
  expect tab.has_text(css("dialog"), "You are playing drill {save.seed},")
  expect tab.has_text(css("dialog"), "with drill {seed}{loss}. The endings")
}

// Each run takes seconds in Chromium, so a few seeds draw the moves, and draw them evenly.
test "whatever the tabs do, a link waits for its answer, and no drill changes without a word" {
  set_time_limit(240s)
  run = each(0..6)
  var dice = random.new(u64(run))

  // The game is in its last season, so that a few steps finish it.
  nine_seasons = List.filled(9, Decision.endorse(:worm))
  first = open_save(save_of(List.filled(run % 2, road_of(:roof)) + [nine_seasons]))
  tabs = [first, open_page("/?drill=7"), open_page("/")]
  var models = [Model {}, Model { link: 7 }, Model {}]
  for _ in 0..20 {
    (mover, move) = (dice.below(tabs.size), moves[dice.below(moves.size)])
    earlier = stored_save(first)
    models[mover] = make(move, tabs[mover], models[mover])
    save = stored_save(first)
    for at, tab in tabs {
      if models[at].link == save.seed { models[at].link = none }
      if at != mover and save != earlier {
        models[at].notice = if save.seed != earlier.seed { save.seed } else { none }
      }

      expect_as_modeled(tab, models[at], save)
    }
  }
}

import json
import test_tabs { BoundingBox, BrowserTab, css, open_blank_tab }
import ./rules/drill { Drill }
import ./rules/fixtures { plain_drill }
import ./rules/game { Decision }
import ./rules/save { Save }

// This seed gives the drill that the rules' tests use, so the same decisions work on both.
pub const plain_seed: u32 = 1782
expect Drill.from_seed(plain_seed) == plain_drill

// Opens the page on a game in which these decisions have been made.
pub fn open_game(decisions: List<Decision> = [], seed: u32 = plain_seed) -> BrowserTab {
  open_save(Save(seed, decisions: decisions))
}

// The save of a player who has played each of these tellings in turn, against the plain drill.
pub fn save_of(tellings: [List<Decision>]) -> Save {
  var save = Save(plain_seed)
  for decisions in tellings {
    save.decide_again(save.present(), 1)
    for decision in decisions {
      save.decide(decision)
      save.go_on()
    }
  }

  save
}

pub fn open_save(save: Save) -> BrowserTab {
  tab = open_blank_tab()
  tab.store(:local, "ceiling", json.encode(save))
  tab.set_frame_rate(2)
  tab.visit("/")
  tab
}

// Opens the page at this address, in a browser that has never opened it.
pub fn open_link(address: Str, browser: Str = "tab") -> BrowserTab {
  tab = open_blank_tab(browser: browser)
  tab.set_frame_rate(2)
  tab.visit(address)
  tab
}

pub fn stored_save(tab: BrowserTab) -> Save {
  json.decode<Save>(tab.stored(:local, "ceiling") else "")
}

// Makes a decision by these presses, and goes on.
pub fn play(tab: BrowserTab, presses: [Str]) {
  for press in presses { tab.click(press) }
  tab.click(css(".bulletin .primary"))
}

pub fn choose_telling(tab: BrowserTab, number: Int) {
  tab.click("Chronicle")
  tab.click(css(".telling:nth-of-type({number}) input"))
}

pub fn is_in_window(box: BoundingBox, width: Int, height: Int) -> Bool {
  0.0 <= box.x
    and box.x + box.width <= F64(width)
    and 0.0 <= box.y
    and box.y + box.height <= F64(height)
}

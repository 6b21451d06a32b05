import json
import test_tabs { BoundingBox, BrowserTab, css, open_blank_tab }
import ./rules/drill { Drill }
import ./rules/fixtures { plain_drill }
import ./rules/game { Decision }
import ./rules/save { Save }

// This seed gives the drill that the rules' tests use, so the same decisions work on both.
pub const plain_seed: u32 = 1782
expect Drill.from_seed(plain_seed) == plain_drill

// Opens the page on a game in which these decisions have been made.
pub fn open_game(decisions: List<Decision> = [], seed: u32 = plain_seed) -> BrowserTab {
  open_save(Save(seed, decisions: decisions))
}

// The save of a player who has played each of these tellings in turn, against the plain drill.
pub fn save_of(tellings: [List<Decision>]) -> Save {
  var save = Save(plain_seed)
  for decisions in tellings {
    save.decide_again(save.present(), 1)
    for decision in decisions {
      save.decide(decision)
      save.go_on()
    }
  }

  save
}

pub fn open_save(save: Save) -> BrowserTab { open_on(json.encode(save)) }

// Opens the page with this text where its save is kept.
pub fn open_on(text: Str, address: Str = "/", width: Int = 1280, height: Int = 800) -> BrowserTab {
  tab = open_blank_tab()
  tab.resize(width, height)
  store_text(tab, text)
  load_page(tab, address)
  tab
}

// Opens another tab, on whatever its browser has stored. That's nothing, if it's the browser's
// first.
pub fn open_page(address: Str, browser: Str = "tab") -> BrowserTab {
  tab = open_blank_tab(browser: browser)
  load_page(tab, address)
  tab
}

// Every frame of the pictures has to be drawn, so a test is quicker with few of them.
fn load_page(tab: BrowserTab, address: Str) {
  tab.set_frame_rate(2)
  tab.visit(address)
}

// This isn't taken from the page, since players' saves would be lost if its key changed.
pub const save_key = "ceiling"

pub const unreadable_text = "the roof is solid"

pub fn stored_text(tab: BrowserTab) -> Text? { tab.stored(:local, save_key) }

pub fn stored_save(tab: BrowserTab) -> Save { json.decode<Save>(stored_text(tab) else "") }

// What has been kept of a save that couldn't be read.
pub fn set_aside_text(tab: BrowserTab) -> Text? { tab.stored(:local, "{save_key}.unread") }

// These two write as another tab would. A tab that the browser has frozen doesn't hear of that.
pub fn store_text(tab: BrowserTab, text: Str?, is_heard: Bool = true) {
  tab.store(:local, save_key, text, is_heard: is_heard)
}

pub fn store_save(tab: BrowserTab, save: Save, is_heard: Bool = true) {
  store_text(tab, json.encode(save), is_heard: is_heard)
}

// Makes a decision by these presses, and goes on.
pub fn play(tab: BrowserTab, presses: [Str]) {
  for press in presses { tab.click(press) }
  tab.click(css(".bulletin .primary"))
}

pub fn choose_telling(tab: BrowserTab, number: Int) {
  tab.click("Chronicle")
  tab.click(css(".telling:nth-of-type({number}) input"))
}

pub fn is_in_window(box: BoundingBox, width: Int, height: Int) -> Bool {
  0.0 <= box.x
    and box.x + box.width <= F64(width)
    and 0.0 <= box.y
    and box.y + box.height <= F64(height)
}

import json
import test_tabs { BoundingBox, BrowserTab, open_blank_tab }
import ./rules/drill { Drill }
import ./rules/fixtures { plain_drill }
import ./rules/game { Decision }
import ./rules/save { Save }

// This seed gives the drill that the rules' tests use, so the same decisions work on both.
pub const plain_seed: u32 = 1782
expect Drill.from_seed(plain_seed) == plain_drill

// Opens the page on a game in which these decisions have been made.
pub fn open_game(decisions: List<Decision> = [], seed: u32 = plain_seed) -> BrowserTab {
  tab = open_blank_tab()
  tab.store(:local, "ceiling", json.encode(Save(seed, decisions: decisions)))
  tab.set_frame_rate(2)
  tab.visit("/")
  tab
}

pub fn is_in_window(box: BoundingBox, width: Int, height: Int) -> Bool {
  0.0 <= box.x
    and box.x + box.width <= F64(width)
    and 0.0 <= box.y
    and box.y + box.height <= F64(height)
}

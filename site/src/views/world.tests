import test_tabs { BrowserTab, css, wait }
import ../helpers { open_game }
import ../rules/game { Decision }

with test_tabs

const canvas = css("#scene")

// Whether the probe's orange tip is at this point, given in shares of the picture's size.
fn has_probe_at(tab: BrowserTab, across: F64, down: F64) -> Bool {
  box = tab.bounding_box(canvas)
  color = tab.color_at(canvas, box.width * across, box.height * down - 5.0)
  (color.r, color.g, color.b) == (255, 122, 26)
}

test "the drill is drawn above its district, at its depth, whatever is believed" {
  for belief in [Decision.endorse(:roof), Decision.endorse(:upstairs)] {
    tab = open_game(List.filled(4, belief))
    wait(5s)
    expect tab.name_of(canvas)
      == "The drill is through 9,500 of 19,000 meters of ice, above the Docks."

    // The ice runs from 14% of the way down to 46%, and the drill is halfway through it.
    expect has_probe_at(tab, 5.0 / 6.0, 0.3)
    expect not has_probe_at(tab, 0.5, 0.3) and not has_probe_at(tab, 5.0 / 6.0, 0.34)
    tab.close()
  }
}

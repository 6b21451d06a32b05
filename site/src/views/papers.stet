// The papers on the player's desk, one at a time.
import widgets/tabs
import ../looking
import ../rules/theory { School }
import ../state
import ./chronicle { Chronicle }
import ./faculty { Faculty }
import ./ledger { Ledger }
import ./press { Press }
import ./theories { Theories }
import ./trials { Trials }

table Paper | title: Str {
  theories  | "Theories"
  trials    | "Tests"
  ledger    | "Ledger"
  faculty   | "Scholars"
  press     | "Pamphlets"
  chronicle | "Chronicle"
}

var open = Paper.theories
var picked: School? = none

// Opens the endorsed theory, for a new telling.
pub fn clear_desk() { (@open, @picked) = (:theories, none) }

// Opens the Chronicle at the telling that the page shows.
pub fn open_chronicle() {
  @open = :chronicle
  looking.choose(looking.look?.telling else state.save.present())
  Window.focus("chronicle")
  Window.scroll_to("chronicle")
}

task follow_drill {
  restart on state.seed

  clear_desk()
}

pub view Papers() {
  <tabs.Tabs
    id="papers"
    aria-label="Papers"
    items={Paper.all}
    selected={@open}
    on.select={@open = value}
  >
    view label(paper) { {paper.title} }
  </tabs.Tabs>
  <tabs.Panel id="papers" class="papers">
    match @open {
      :theories => <Theories picked={edit @picked}/>
      :trials => <Trials/>
      :ledger => <Ledger/>
      :faculty => <Faculty/>
      :press => <Press/>
      :chronicle => <Chronicle/>
    }
  </tabs.Panel>
}

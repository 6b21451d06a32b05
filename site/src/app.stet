import widgets/dialog
import widgets/tooltips
import ./looking
import ./rules/save { Save }
import ./state
import ./views/banner { Banner }
import ./views/bulletin { Bulletin }
import ./views/finale { Finale }
import ./views/masthead { Masthead }
import ./views/papers { Papers }
import ./views/world { World }

// Anyone can send a link, so the offer to replace a played game is taken up only after a yes.
claim before state.accept_link() { dialog.confirm returned true }

// A finished telling is lost only after a yes, or from beside its ending when it's the only one.
claim before Save.start_over(save, _) {
  save.finished_count() == 0 or dialog.confirm returned true or Save.is_on_only_day returned true
}

claim never uses Save.is_on_only_day except [Finale]

view Page() {
  <main class="game light">
    <World key={state.seed}/>
    <div class="desk">
      if looking.look is some(look) { <Banner look={look}/> }
      <Masthead/>
      <Bulletin/>
      <Papers key={state.seed}/>
    </div>
    <dialog.ConfirmDialog/>
    <tooltips.Tooltips/>
  </main>
}

import widgets/dialog
import widgets/tooltips
import ./state
import ./views/banner { Banner }
import ./views/bulletin { Bulletin }
import ./views/masthead { Masthead }
import ./views/papers { Papers }
import ./views/world { World }

// Anyone can send a link, so the offer to replace a played game is taken up only after a yes.
claim before state.accept_link() { dialog.confirm returned true }

view Page() {
  <main class="game light">
    <World key={state.seed}/>
    <div class="desk">
      if state.look is some(look) { <Banner look={look}/> }
      <Masthead/>
      <Bulletin/>
      <Papers key={state.seed}/>
    </div>
    <dialog.ConfirmDialog/>
    <tooltips.Tooltips/>
  </main>
}

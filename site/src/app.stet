import widgets/dialog
import widgets/tooltips
import ./state
import ./views/banner { Banner }
import ./views/bulletin { Bulletin }
import ./views/masthead { Masthead }
import ./views/papers { Papers }
import ./views/world { World }

view Page() {
  <main class="game light">
    <World key={state.seed}/>
    <div class="desk">
      if state.look is some(look) { <Banner look={look}/> }
      <Masthead/>
      <Bulletin/>
      <Papers key={state.seed}/>
    </div>
    <dialog.ConfirmDialog/>
    <tooltips.Tooltips/>
  </main>
}

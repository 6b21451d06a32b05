import ./views/bulletin { Bulletin }
import ./views/masthead { Masthead }
import ./views/theories { Theories }
import ./views/world { World }

view Page() {
  <main class="game light">
    <World/>
    <div class="desk">
      <Masthead/>
      <Bulletin/>
      <Theories/>
    </div>
  </main>
}

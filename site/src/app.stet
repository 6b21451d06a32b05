import ./views/world { World }

view Page() {
  <main class="game light">
    <World/>
    <div class="desk"><h1>"The Noise in the Ceiling"</h1></div>
  </main>
}

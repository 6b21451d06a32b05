// The left side of the page: the picture of the world, and the count of what it expects.
import browser
import ../draw/paint { each_frame }
import ../draw/scene { Scene }
import ../rules/drill { ice_meters }
import ../rules/ending { Ending, outcome }
import ../state
import ./expectations { Expectations }
import ./notice { Notices }

live ending: Ending? = if state.game.stage is :over { outcome(state.game) } else { none }

fn animate(canvas: HTMLCanvasElement) {
  pen = canvas.get_context("2d") else return
  var scene = Scene()
  await each_frame((time, seconds) => {
    scene.follow(state.game, @ending, seconds)
    scene.draw(pen, state.game, time)
  })
}

pub view World() {
  live depth = "{state.game.depth().with_commas()} of {ice_meters.with_commas()} meters"

  <section class="world" aria-label="The world">
    // They're here since this side comes first on a phone, and is pinned on a wide screen.
    <Notices/>
    <canvas
      id="scene"
      class.pinned={state.game.stage is :adjourned(_)}
      role="img"
      aria-label="The drill is through {@depth} of ice, above {state.game.drill.site.text}."
      on.mount={await animate(element)}
    ></canvas>
    <Expectations/>
  </section>
}

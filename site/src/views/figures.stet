// The canvases that illustrate theories and excuses.
import browser
import ../draw/diagram { draw_diagram }
import ../draw/doodles { draw_doodle }
import ../draw/paint { Frame, approach, at, begin_frame, each_frame }
import ../rules/ideas { Excuse }
import ../rules/theory { School }
import ../state
import ../words/names { name_of }

pub view Diagram(school: School) {
  live theory = state.game.academy.theory(school)
  live facts = state.game.academy.findings()
  live standing = @theory.standing(@facts)
  live excused = @facts.count(fact => @theory.verdict(fact) == :excused)

  fn animate(canvas: HTMLCanvasElement) {
    pen = canvas.get_context("2d") else return
    var grown = 0.0
    await each_frame((time, seconds) => {
      grown = approach(grown, F64(@theory.patches.size), seconds)
      draw_diagram(pen, @theory, @facts, grown, time)
    })
  }

  <figure>
    <canvas
      class="diagram"
      role="img"
      aria-label="The universe, according to {name_of(school)}"
      on.mount={await animate(element)}
    ></canvas>
    <figcaption>
      <span>"The universe, with {@standing.patches.with_noun("patch", "patches")}."</span>
      " "
      <span>"Conflicts: {@standing.conflicts} open, {@excused} excused."</span>
    </figcaption>
  </figure>
}

pub view Doodle(excuse: Excuse) {
  fn paint(canvas: HTMLCanvasElement) {
    pen = canvas.get_context("2d") else return
    await each_frame((time, _) => {
      _ = begin_frame(pen, Frame { width: 72.0, height: 72.0 })
      at(pen, 36.0, 36.0, () => draw_doodle(pen, excuse, time))
    })
  }

  <canvas class="doodle" aria-hidden="true" on.mount={await paint(element)}></canvas>
}

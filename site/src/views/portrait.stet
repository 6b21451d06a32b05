// The scholars' likenesses, each in the color of the side that they're on.
import ../rules/scholars { Scholar }
import ../state

// Each has a shape, lines to draw over it, and a pair of eyes.
table likeness(scholar: Scholar) -> (Str, Str, Str) {
  :nautilus => ("M10 9a14 14 0 1 1 3-9l5 1v7zM-13-14l12-5 12 5-12 4z", "M3 6c-12 4-16-12-5-13c7 0 7 9 1 8M11 9q-2 5 0 9M14 9q1 5-1 9M17 9q3 4 1 8", "M9 3h.1M15 3h.1")
  :limpet   => ("M-11 5h22v5q-11 9-22 0zM-19 6l17-22h4l17 22q-19-5-38 0z", "M-1-14l-9 17M1-14l9 17M0-14v17M-8 16h.1M-4 18h.1M0 18.5h.1M4 18h.1M8 16h.1", "M-4 8h.1M4 8h.1")
  :urchin   => ("M0-19l4 8 8-4-1 8 8 2-6 6 5 7-8 1v9l-7-5-3 6-3-6-7 5v-9l-8-1 5-7-6-6 8-2-1-8 8 4z", "M0 3q-4 5-9 1M0 3q4 5 9 1M1-3a3.5 3.5 0 1 0 7 0a3.5 3.5 0 1 0-7 0", "M-4-3h.1M4.5-3h.1")
  :whelk    => ("M3-19q6 6 5 12q8 8 4 17l4 8h-28q-6-14 4-23q1-8 11-14z", "M-4-12l10 1M-8-5l16-2M-8 16c-3-18 19-18 16 0M-1 13h2", "M-3 8h.1M3 8h.1")
  :krill    => ("M-9-8q8-8 17 0q10 14-5 22l-9 4-4-7 9-1q3-6-3-8q-7-3-5-10z", "M-5-11q-4-8-13-6M2-12q3-8 14-6M0 4l11-2M0 9l8 1M-5 2l-6 4M-3 4l-5 4", "M-4-5h.1M3-5h.1")
  :cuttle   => ("M0-19q16 8 12 22l-3 7h-18l-3-7q-4-14 12-22z", "M-7 10q-4 4-2 8M-2 10v9M2 10v9M7 10q4 4 2 8M-9 2a4 4 0 1 0 8 0a4 4 0 1 0-8 0M1 2a4 4 0 1 0 8 0a4 4 0 1 0-8 0M-6-9q6-3 12 0", "M-5 2h.1M5 2h.1")
  :elver    => ("M-8-6c0-12 19-12 17 1c-1 8-9 8-9 12s10 2 16-2c-2 16-25 17-24 3c0-6 2-6 0-14zM-3-14l-8-4v8zM-3-14l6-5 1 5z", "M-2-2q3 3 6 0", "M-3-7h.1M5-7h.1")
}

pub view Portrait(scholar: Scholar) {
  live drawing = likeness(scholar)

  <svg
    class="portrait school-{state.game.academy.side(scholar).name}"
    viewBox="-20 -20 40 40"
    aria-hidden="true"
  >
    <path class="shape" d={@drawing.0}/>
    <path d={@drawing.1}/>
    <path class="eyes" d={@drawing.2}/>
  </svg>
}

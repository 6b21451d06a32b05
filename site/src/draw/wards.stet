// What a ward builds for each kind of Day. The origin is the middle of its foundations.
import browser
import ../rules/forecast { Arrival, Forecast, Signal }
import ./paint { Pen, at, cycle, disc, faded, fill, glow, ring, stroke }

const shadow = "#10263a"
const window_light = "#ffe9a8"

pub table color_of(arrival: Arrival) -> Str {
  :nothing  => "#9db4c4"
  :collapse => "#b497e8"
  :beast    => "#f4806a"
  :god      => "#f0c04c"
  :visitor  => "#62d9a2"
}

// `aim` is the angle from straight up to the place that the ward is watching.
pub fn draw_ward(pen: Pen, forecast: Forecast, aim: F64, time: F64) {
  color = color_of(forecast.arrival)
  glow(pen, 0.0, -22.0, 58.0, color, 0.2)
  match forecast.arrival {
    :nothing => draw_houses(pen, color)
    :collapse => draw_shelter(pen, color)
    :beast => draw_harpoon(pen, color, aim)
    :god => draw_temple(pen, color, time)
    :visitor => draw_guest_house(pen, color, time)
  }

  // Every building stands on a plinth of its color.
  fill(pen, "M-33-3h66v7h-66z", color)
  if forecast.greeting is some(signal) { at(pen, 36.0, 0.0, () => draw_signal(pen, signal, time)) }
}

fn draw_houses(pen: Pen, color: Str) {
  fill(pen, "M4 0q-2-30 13-44q14 16 13 44z", "#6f8a9e")
  fill(pen, "M-30 0c-4-44 44-44 42 0z", color)
  stroke(pen, "M-9-33q-12 12-12 30M-9-33q12 12 12 30M10-28l14-4M9-16l18-5", faded(shadow, 0.45))
  fill(pen, "M-14 0v-11a5 5 0 0 1 10 0v11z", window_light)
  disc(pen, 19.0, -11.0, 2.5, window_light)
}

fn draw_shelter(pen: Pen, color: Str) {
  stroke(pen, "M0 0v-66M-28 0l6-40M28 0l-6-40", "#7c68ad", width: 3.5)
  fill(pen, "M-38-38q6-24 38-24t38 24q-9-7-19 0q-9-7-19 0q-10-7-19 0q-10-7-19 0z", color)
  stroke(pen, "M0-62q-15 8-19 24M0-62q15 8 19 24M0-62v24", faded(shadow, 0.45))
  fill(pen, "M-19 0v-8q19-14 38 0v8z", "#7c68ad")
  fill(pen, "M-10-9h20v3h-20z", window_light)
}

fn draw_harpoon(pen: Pen, color: Str, aim: F64) {
  at(pen, 0.0, -32.0, turn: aim, () => {
    stroke(pen, "M0 6v-40", "#f6e6dc", width: 2.5)
    fill(pen, "M0-48l8 17-8-4-8 4z", "#f6e6dc")
    stroke(pen, "M-21-8q21-22 42 0", color, width: 3.5)
    stroke(pen, "M-21-8l21 10 21-10", "#f6e6dc", width: 1.0)
  })

  fill(pen, "M-22 0l4-24h-3v-10h8v5h9v-5h8v5h9v-5h8v10h-3l4 24z", color)
  fill(pen, "M-9-19h4v10h-4zM5-19h4v10h-4z", shadow)
}

fn draw_temple(pen: Pen, color: Str, time: F64) {
  fill(pen, "M-29 0v-22l5-7 5 7v22zM19 0v-22l5-7 5 7v22z", "#b98c2e")
  fill(pen, "M-19 0v-36l5-8 5 8v-16l9-15 9 15v16l5-8 5 8v36z", color)
  fill(pen, "M-6 0v-13q6-11 12 0v13zM-2-46h4v11h-4z", shadow)
  stroke(pen, "M-9-36v32M9-36v32", faded(shadow, 0.35))
  at(pen, 0.0, -74.0 + 2.0 * (time * 1.5).sin(), () => {
    stroke(pen, "M-11 0a11 3.5 0 0 1 22 0a11 3.5 0 0 1-22 0", window_light, width: 2.0)
  })
}

fn draw_guest_house(pen: Pen, color: Str, time: F64) {
  stroke(pen, "M-6-24v-52M6-24v-52M-6-38h12M-6-48h12M-6-58h12M-6-68h12", "#d8f5e6", width: 1.8)
  stroke(pen, "M-6-70q-8 30-30 40M6-70q8 30 30 40", "#d8f5e6", width: 0.8)
  at(pen, 0.0, (time * 2.0).sin(), () => {
    fill(pen, "M-10-58l-4 8-4 -9zM-18-44l-6 6 0-10zM10-58l4 8 4-9zM18-44l6 6 0-10z", "#ff9fb2")
    fill(pen, "M-27-36l-7 5 6 5zM27-36l7 5-6 5z", window_light)
  })

  fill(pen, "M-25 0v-12q0-18 25-18t25 18v12z", color)
  fill(pen, "M-8 0v-13a8 8 0 0 1 16 0v13z", window_light)
  stroke(pen, "M-17-14v5M17-14v5", shadow, width: 3.5)
}

fn draw_signal(pen: Pen, signal: Signal, time: F64) {
  match signal {
    :lamps => {
      stroke(pen, "M0 3v-28", "#e8eef2", width: 2.0)
      glow(pen, 0.0, -30.0, 22.0, "#fff6c4", 0.6 + 0.3 * (time * 3.0).sin())
      disc(pen, 0.0, -30.0, 5.0, "#fffbe6")
    }
    :drums => {
      fill(pen, "M-9-16h18v16q-9 6-18 0z", "#d9607a")
      stroke(pen, "M-9-14l5 15 4-14 4 14 5-15", "#ffe6ea", width: 1.0)
      fill(pen, "M-9-16a9 3.5 0 0 1 18 0a9 3.5 0 0 1-18 0", "#ffe6ea")
      beat = cycle(time * 0.8)
      ring(pen, 0.0, -16.0, 8.0 + 16.0 * beat, faded("#ffe6ea", 0.7 * (1.0 - beat)))
    }
  }
}

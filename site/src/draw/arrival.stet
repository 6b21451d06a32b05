// The Day itself: the probe hangs in the sea, and the city does what it has prepared to do.
import browser
import math { tau }
import ../rules/ending { Ending }
import ../rules/forecast { Forecast }
import ../rules/game { Game }
import ./layout { Layout }
import ./paint { Pen, Point, at, cycle, disc, faded, fill, glow, line, ring, scatter, stroke }

// How far below the Roof the probe comes to rest.
pub const probe_drop = 74.0

// Where a citizen goes on the Day, or none for one who sees no reason to go anywhere.
pub fn station_of(layout: Layout, citizen: Int, forecast: Forecast, home: Point) -> Point? {
  if forecast.arrival == :collapse {
    return Point { x: home.x + 36.0 * scatter(citizen, 40) - 18.0, y: home.y - 22.0 }
  }

  if forecast.arrival == :nothing { return none }
  spot = layout.roof_above(try forecast.place)
  angle = 0.5 * tau * scatter(citizen, 41)
  distance = 44.0 + 46.0 * scatter(citizen, 42)
  Point {
    x: spot.x + distance * angle.cos(),
    y: spot.y + probe_drop - 20.0 + distance * angle.sin(),
  }
}

// `progress` runs from 0, as the ice breaks, to 1.
pub fn draw_arrival(
  pen: Pen,
  layout: Layout,
  probe: Point,
  game: Game,
  ending: Ending,
  progress: F64,
  time: F64,
) {
  pen.save()
  pen.global_alpha = progress
  if ending != :trophy { draw_searchlight(pen, layout, probe, time) }
  draw_shards(pen, layout, probe.x, time)
  match ending {
    :hello => draw_conversation(pen, probe, time)
    :trophy => draw_harpoon_lines(pen, layout, probe, game)
    :idol => glow(pen, probe.x, probe.y - 18.0, 90.0, "#f0c04c", 0.7)
    :fence => at(pen, probe.x, probe.y, () => draw_fence(pen))
    else => {}
  }

  pen.restore()
}

fn draw_searchlight(pen: Pen, layout: Layout, probe: Point, time: F64) {
  reach = layout.height - probe.y
  at(pen, probe.x, probe.y, turn: 0.3 * (time * 0.5).sin(), () => {
    light = pen.create_linear_gradient(0, 0, 0, reach)
    light.add_color_stop(0, "#fffbe690")
    light.add_color_stop(1, "#fffbe600")
    pen.fill_style = light
    pen.fill(Path2D("M-3 0h6L{0.35 * reach} {reach}H{-0.35 * reach}z"))
  })
}

fn draw_shards(pen: Pen, layout: Layout, x: F64, time: F64) {
  for shard in 0..12 {
    age = cycle(time * 0.07 + scatter(shard, 43))
    drift = 150.0 * (scatter(shard, 44) - 0.5) * age
    at(pen, x + drift, layout.roof + 130.0 * age, turn: time * 0.4 + F64(shard), () => {
      fill(pen, "M-4-3l7-2 2 7-6 2z", faded("#d8f0fa", 1.0 - age))
    })
  }
}

fn draw_conversation(pen: Pen, probe: Point, time: F64) {
  for wave in 0..4 {
    age = cycle(time * 0.25 + F64(wave) / 4.0)
    color = if wave % 2 == 0 { "#62d9a2" } else { "#ffd9a0" }
    ring(pen, probe.x, probe.y - 16.0, 24.0 + 150.0 * age, faded(color, 1.0 - age), width: 2.5)
  }

  // The news goes up the line.
  for pulse in 0..3 {
    disc(pen, probe.x, probe.y * (1.0 - cycle(time * 0.3 + F64(pulse) / 3.0)), 3.5, "#1fbf7a")
  }
}

// Only the towers that were aimed at the right place get a shot.
fn draw_harpoon_lines(pen: Pen, layout: Layout, probe: Point, game: Game) {
  for ward, forecast in game.city.wards {
    if forecast.arrival != :beast or forecast.place != game.drill.site { continue }
    plot = layout.plot_of(ward)
    line(
      pen,
      Point { ..plot, y: plot.y - 34.0 },
      Point { ..probe, y: probe.y - 8.0 - 2.0 * F64(ward) },
      "#f6e6dc",
      width: 1.2,
    )
  }
}

fn draw_fence(pen: Pen) {
  stroke(pen, "M-30-34h60M-30-6h60", "#9db4c4", width: 3.0)
  for picket in 0..5 {
    fill(pen, "M{picket * 13 - 30} 8v-54l4-6 4 6v54z", "#dfe8ee")
  }
}

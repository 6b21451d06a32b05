// The moon in cross-section: the sky, the ice, the sea, and the drill on its way through.
import browser
import math { pi }
import ../rules/forecast { District }
import ./layout { Layout }
import ./paint { Pen, Point, at, cycle, disc, faded, fill, glow, label, line, mix, scatter, stroke }

pub fn draw_sky(pen: Pen, layout: Layout, site: District, time: F64) {
  pen.fill_style = "#05060f"
  pen.fill_rect(0, 0, layout.width, layout.surface + 10.0)
  for star in 0..70 {
    twinkle = 0.55 + 0.4 * (time * (0.6 + scatter(star, 3)) + F64(star)).sin()
    (x, y) = (scatter(star, 1) * layout.width, scatter(star, 2) * layout.surface)
    disc(pen, x, y, 0.5 + scatter(star, 4), faded("#ffffff", twinkle))
  }

  // The planet keeps out of the lander's way.
  planet_x = layout.width * if site == :docks { 0.26 } else { 0.8 }
  at(pen, planet_x, layout.surface + 6.0, () => draw_planet(pen), turn: -0.2)
}

fn draw_planet(pen: Pen) {
  glow(pen, 0.0, 0.0, 130.0, "#e0a070", 0.3)
  pen.clip(Path2D("M-80 0a80 80 0 0 1 160 0a80 80 0 0 1-160 0"), :nonzero)
  for band, color in ["#b9875c", "#e6cba4", "#c07a4e", "#f0dfc0", "#a9643f", "#e3c196", "#c98e5e"] {
    top = -86 + band * 14
    fill(pen, "M-80 {top}q40 7 80 4t80-4v60h-160z", color)
  }

  fill(pen, "M14-30a15 8 0 0 1 30 0a15 8 0 0 1-30 0", "#b5452c")
  glow(pen, -75.0, -10.0, 110.0, "#05060f", 0.8)
}

pub fn draw_sea(pen: Pen, layout: Layout, time: F64) {
  water = pen.create_linear_gradient(0, layout.roof, 0, layout.height)
  water.add_color_stop(0, "#0b3850")
  water.add_color_stop(0.45, "#071f36")
  water.add_color_stop(1, "#0d2238")
  pen.fill_style = water
  pen.fill_rect(0, layout.roof - 20.0, layout.width, layout.height)
  for mote in 0..50 {
    x = scatter(mote, 5) * layout.width + 8.0 * (time * 0.4 + F64(mote)).sin()
    y = mix(layout.roof, layout.height, cycle(scatter(mote, 6) + time * 0.008))
    disc(pen, x, y, 0.6 + scatter(mote, 7), "#9fdcec40")
  }
}

pub fn draw_ice(pen: Pen, layout: Layout) {
  ice = pen.create_linear_gradient(0, layout.surface, 0, layout.roof)
  ice.add_color_stop(0, "#eef6f8")
  ice.add_color_stop(0.25, "#b4d8e6")
  ice.add_color_stop(0.7, "#5d9fbf")
  ice.add_color_stop(1, "#2f7396")
  pen.fill_style = ice
  pen.fill(Path2D(ice_outline(layout)))
  for layer in 1..7 {
    y = mix(layout.surface, layout.roof, F64(layer) / 7.0)
    swell = 24.0 * (scatter(layer, 8) - 0.5)
    stroke(
      pen,
      "M0 {y}q{layout.width / 4.0} {swell} {layout.width / 2.0} 0t{layout.width / 2.0} 0",
      "#ffffff30",
    )
  }

  for flaw in 0..16 {
    (x, y) = (
      scatter(flaw, 9) * layout.width,
      mix(layout.surface + 12.0, layout.roof - 60.0, scatter(flaw, 10)),
    )
    at(
      pen,
      x,
      y,
      () => stroke(pen, "M0 0l5 12-6 9 7 14m-7-14l-8 6", "#ffffff48", width: 1.0),
      turn: scatter(flaw, 11) - 0.5,
    )
  }
}

fn ice_outline(layout: Layout) -> Text {
  points = 48
  var outline = "M0 {layout.surface}"
  for point in 0..=points {
    outline.add(
      "L{layout.width * F64(point) / F64(points)} {layout.surface - 5.0 * scatter(point, 12)}"
    )
  }

  for point in reverse 0..=points {
    icicle = if point % 2 == 1 { 3.0 + 20.0 * scatter(point, 13).pow(3.0) } else { -3.0 }
    outline.add("L{layout.width * F64(point) / F64(points)} {layout.roof + icicle}")
  }

  outline
}

// The hum spreads out from the drill, and down through the sea.
pub fn draw_hum(pen: Pen, probe: Point, time: F64) {
  pen.line_width = 1.5
  for wave in 0..5 {
    age = cycle(time * 0.14 + F64(wave) / 5.0)
    pen.stroke_style = faded("#fff1c9", 0.55 * (1.0 - age).pow(1.5))
    pen.begin_path()
    pen.arc(probe.x, probe.y, 16.0 + 400.0 * age, 0.12 * pi, 0.88 * pi)
    pen.stroke()
  }
}

// The probe's point is its tip.
pub fn draw_drill(pen: Pen, layout: Layout, probe: Point, meters: Int) {
  top = Point { x: probe.x, y: layout.surface - 2.0 }
  line(pen, top, Point { ..probe, y: min(probe.y - 8.0, layout.roof) }, "#1c4a66", width: 9.0)
  line(pen, top, probe, "#ffd9a0", width: 1.2)
  glow(pen, probe.x, probe.y, 46.0, "#ff9d42", 0.75)
  at(pen, probe.x, probe.y, () => {
    fill(pen, "M-7-38a7 4 0 0 1 14 0v27h-14z", "#f4f1ea")
    fill(pen, "M-7-30h14v4h-14zM-7-16h14v5h-14z", "#39465a")
    fill(pen, "M-7-11h14q-1 8-7 12q-6-4-7-12", "#ff7a1a")
  })

  at(pen, top.x, top.y, () => draw_lander(pen))
  if probe.y < layout.roof { draw_depth(pen, layout, probe, meters) }
}

// The ice goes from white to dark blue, so the label has a plate of its own. Above the Docks,
// there's only room for that on the left.
fn draw_depth(pen: Pen, layout: Layout, probe: Point, meters: Int) {
  side = if probe.x > layout.middle_of(:town) { -1.0 } else { 1.0 }
  at(pen, probe.x + 84.0 * side, probe.y - 12.0, () => {
    stroke(pen, "M-42 0h84", "#081626", width: 30.0)
    label(pen, "{meters.with_commas()} m", 0.0, 1.0, 21.0, "#ffffff")
  })
}

fn draw_lander(pen: Pen) {
  stroke(
    pen,
    "M-14-22l-14 21h-5M14-22l14 21h5M-9-20l9 18 9-18M8-38v-12M-12-38v-20",
    "#c9d2de",
    width: 2.0,
  )
  fill(pen, "M-18-20l-3-10 6-9h30l6 9-3 10z", "#e2b13c")
  fill(pen, "M0-58a11 11 0 0 0 18 6z", "#f4f1ea")
  disc(pen, -12.0, -59.0, 2.0, "#ff5a4a")
}

// The seabed, its three districts, and the people who swim about above them.
import browser
import ../rules/forecast { District, Forecast }
import ./layout { Layout }
import ./paint { Pen, Point, at, disc, faded, fill, glow, label, line, scatter, stroke }
import ./wards { color_of }

pub fn draw_seabed(pen: Pen, layout: Layout, time: F64) {
  at(pen, layout.middle_of(:farms), layout.seabed + 20.0, () => draw_kelp(pen, time))
  at(pen, layout.middle_of(:town), layout.seabed + 10.0, () => draw_academy(pen))
  at(pen, layout.middle_of(:docks), layout.seabed + 10.0, () => draw_moorings(pen, time))
  draw_terrace(pen, layout, layout.seabed + 8.0, "#12304a")
  draw_terrace(pen, layout, layout.seabed + 76.0, "#0c2238")
  draw_terrace(pen, layout, layout.seabed + 122.0, "#081626")
  for district in District.all {
    label(pen, district.text, layout.middle_of(district), layout.height - 13.0, 17.0, "#a9c4d4")
  }
}

fn draw_terrace(pen: Pen, layout: Layout, top: F64, color: Str) {
  third = layout.width / 3.0
  fill(pen, "M0 {top}q{third / 2.0} -12 {third} 0t{third} 0t{third} 0V{layout.height}H0z", color)
}

fn draw_kelp(pen: Pen, time: F64) {
  for frond in 0..12 {
    x = F64(frond) * 15.0 - 88.0
    rise = 40.0 + 30.0 * scatter(frond, 20)
    sway = 9.0 * (time * 0.7 + F64(frond) * 0.8).sin()
    stroke(pen, "M{x} 0q{sway - 8.0} {-rise / 2.0} 0 {-rise}t{sway} {-rise}", "#14504f", width: 5.0)
  }
}

// The Academy is a great coiled shell, with a light on in every study.
fn draw_academy(pen: Pen) {
  fill(pen, "M-62 0c-26-60 8-118 62-118c50 0 78 52 60 118zM-5-116l5-34 5 34z", "#173f5c")
  stroke(
    pen,
    "M52 0c20-60-8-100-50-100c-36 0-54 32-44 58c10 26 52 30 64 2c8-22-14-40-30-28c-10 8-4 22 8 20",
    "#0b2740",
    width: 3.0,
  )
  for study in 0..9 {
    angle = 2.9 + 0.45 * F64(study)
    disc(pen, 2.0 + 56.0 * angle.cos(), -54.0 + 55.0 * angle.sin(), 2.2, "#ffe9a8b0")
  }
}

fn draw_moorings(pen: Pen, time: F64) {
  for boat in 0..3 {
    x = F64(boat) * 58.0 - 58.0
    y = -62.0 - 28.0 * F64((boat * 2) % 3) + 4.0 * (time * 0.6 + F64(boat) * 2.0).sin()
    line(pen, Point { x, y: 0.0 }, Point { x, y }, "#173f5c", width: 2.0)
    at(pen, x, y, () => {
      fill(pen, "M-26 0q18-20 44-3l11-8v20l-11-7q-26 16-44-2z", "#173f5c")
      stroke(pen, "M-12-1h0M-3-1h0M6-1h0", "#ffe9a8b0", width: 3.5)
    })
  }
}

// A ward that expects a place keeps a beam of light on it.
pub fn draw_beam(pen: Pen, from: Point, to: Point, color: Str) {
  light = pen.create_linear_gradient(from.x, from.y, to.x, to.y)
  light.add_color_stop(0, faded(color, 0.04))
  light.add_color_stop(1, faded(color, 0.17))
  pen.fill_style = light
  pen.fill(Path2D("M{from.x - 2.0} {from.y - 30.0}h4L{to.x + 16.0} {to.y - 12.0}h-32z"))
  glow(pen, to.x, to.y, 34.0, color, 0.16)
}

pub fn draw_citizen(pen: Pen, place: Point, forecast: Forecast, time: F64) {
  color = color_of(forecast.arrival)
  kick = 2.0 * (time * 3.0).sin()
  at(pen, place.x, place.y, () => {
    stroke(
      pen,
      "M-3 0q{kick} 5 0 10M0 0q{-kick} 6 0 12M3 0q{kick} 5 0 10",
      faded(color, 0.7),
      width: 1.1,
    )
    fill(pen, "M-6 1c-1-13 13-13 12 0z", color)
    stroke(pen, "M-2.2-4h0M2.2-4h0", "#081626", width: 2.0)
  })
}

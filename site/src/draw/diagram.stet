// A theory's diagram of the universe. Each patch sprouts from it, each open conflict is a red
// cross, and each excused one is a cross with a piece of cloth sewn behind it.
import browser
import math { pi, tau }
import ../rules/findings { Finding }
import ../rules/ideas { Excuse }
import ../rules/theory { School, Theory }
import ./doodles { draw_doodle, engrave, ink }
import ./paint { Frame, Pen, Point, at, begin_frame, cycle, disc, faded, fill, label, mix, stroke }

const sea_radius = 52.0
const ice_radius = 96.0

// The letters have a ring to themselves, and a patched universe is scaled to stay inside it.
const letter_radius = 186.0
const patched_scale = 0.85

// Patches take these ninths of a turn, in this order. The top is kept for the theory's subject.
const perches = [1, 8, 3, 6, 2, 7, 4, 5]

// `grown` counts the patches that have sprouted so far, and may include part of one.
pub fn draw_diagram(pen: Pen, theory: Theory, facts: [Finding], grown: F64, time: F64) {
  frame = begin_frame(pen, Frame { width: 400.0, height: 400.0 })
  at(pen, frame.width / 2.0, frame.height / 2.0, () => {
    for index, excuse in theory.patches {
      growth = (grown - F64(index)).clamp(0.0, 1.0)
      at(pen, 0.0, 0.0, scale: patched_scale, () => draw_sprout(pen, excuse, index, growth, time))
      draw_letter(pen, index, growth)
    }

    // The universe shrinks to make room for its first patch.
    at(pen, 0.0, 0.0, scale: mix(1.35, patched_scale, min(grown, 1.0)), () => {
      draw_universe(pen, theory, time)
      draw_subject(pen, theory.school, time)
      for index, fact in facts { draw_mark(pen, theory, fact, index) }
    })
  })
}

// The angle is clockwise from the top.
fn polar(radius: F64, angle: F64) -> Point {
  Point { x: radius * angle.sin(), y: -radius * angle.cos() }
}

// Once the perches are full, later patches take the gaps between them. That's enough, since a
// theory gets at most ten patches from the player and five from its scholars.
fn angle_of(index: Int) -> F64 {
  tau / 9.0 * (F64(perches[index % perches.size]) + F64(index / perches.size) / 2.0)
}

fn draw_letter(pen: Pen, index: Int, growth: F64) {
  spot = polar(letter_radius, angle_of(index))
  label(pen, "{Char(u8('a' + index))}.", spot.x, spot.y, 20.0, faded("#8a5a00", growth))
}

// A patch in a gap is drawn smaller.
fn draw_sprout(pen: Pen, excuse: Excuse, index: Int, growth: F64, time: F64) {
  angle = angle_of(index)
  (reach, size) = if index < perches.size { (156.0, 1.05) } else { (176.0, 0.6) }
  (root, tip) = (polar(ice_radius - 20.0, angle - 0.4), polar(reach * (0.5 + 0.5 * growth), angle))
  (out, back) = (polar(150.0, angle - 0.5), polar(90.0, angle + 0.2))
  stroke(
    pen,
    "M{root.x} {root.y}C{out.x} {out.y} {back.x} {back.y} {tip.x} {tip.y}",
    faded("#8a5a00", growth),
  )
  at(pen, tip.x, tip.y, scale: growth * size, () => {
    disc(pen, 0.0, 0.0, 31.0, "#fbf6e9")
    draw_doodle(pen, excuse, time)
  })
}

fn draw_universe(pen: Pen, theory: Theory, time: F64) {
  warp = if theory.patches.has(:bent) { 7.0 } else { 0.0 }
  engrave(pen, outline(ice_radius, warp, time), "#e4eef0")
  for hatch in 0..72 {
    at(
      pen,
      0.0,
      0.0,
      turn: tau * F64(hatch) / 72.0,
      () => stroke(pen, "M0-58l5-29", "#2b262030", width: 1.0),
    )
  }

  // A Roof that is said to have no top fades away, and one with attics has several.
  for shell in 1..=4 {
    radius = ice_radius + 5.0 * F64(shell)
    if theory.patches.has(:attics) {
      stroke(pen, outline(radius, warp, time), ink, width: 1.0)
    } else if theory.predicts(:endless) {
      stroke(pen, outline(radius, warp, time), faded(ink, 0.5 - 0.1 * F64(shell)), width: 1.0)
    }
  }

  engrave(pen, outline(sea_radius, warp / 2.0, time), "#8fbccb")
  engrave(
    pen,
    "M-30 30h8v-10a6 6 0 0 1 12 0v10h2v-16l8-12 8 12v16h3v-8a6 6 0 0 1 12 0v8h7q-10 14-30 14t-30-14z",
    "#f3ead6",
  )
  label(pen, "Everything", 0.0, -13.0, 15.0, ink)
}

fn outline(radius: F64, warp: F64, time: F64) -> Text {
  corners = List.filled_by(60, step => {
    angle = tau * F64(step) / 60.0
    corner = polar(radius + warp * (5.0 * angle + time).sin(), angle)
    "{corner.x} {corner.y}"
  })

  "M{corners.join("L")}z"
}

fn draw_subject(pen: Pen, school: School, time: F64) {
  sway = (time * 1.6).sin()
  match school {
    :roof => {
      stroke(pen, "M0-60v-62m-6 9l6-9 6 9", ink)
      label(pen, "and so on", 0.0, -134.0, 16.0, ink)
    }
    :crack => {
      engrave(
        pen,
        "M-24-94l14 9-7 7 14 6-4 6 8 {8.0 + 3.0 * sway} 3-11 7-5-5-7 13-5 4-9q-23-5-47 1z",
        "#8f72c9",
      )
      stroke(pen, "M-17-78l-16 6-6-5M11-72l14 5 9-6M-14-106l-6-14M0-108v-18M14-106l6-14", ink)
    }
    :worm => draw_worm(pen, sway)
    :singer => draw_singer(pen, time)
    :upstairs => {
      engrave(pen, "M-5-96h12v30l-6 6-6-6z", "#fbf6e9")
      at(
        pen,
        0.0,
        -96.0,
        turn: -0.36,
        () => engrave(pen, "M-44 12v-20h-5l18-17 18 17h-5v20zM-35 12v-12h8v12z", "#e59a8a"),
      )
      stroke(
        pen,
        "M14-113q-3 9 0 18M21-113q3 10 0 19M28-113q-2 10 2 21M12-114l-11 {2.0 + 4.0 * sway}",
        ink,
      )
      engrave(pen, "M8-113c-2-27 28-27 26 0z", "#7fd0a8")
      stroke(pen, "M15-123v2M23-123v2", ink, width: 2.5)
      at(
        pen,
        1.0,
        -104.0 + 4.0 * sway,
        () => engrave(pen, "M0-16v26h-4v9l4 4 4-4v-9h-4", "#e3b955"),
      )
    }
  }
}

fn draw_worm(pen: Pen, sway: F64) {
  body = "M-46-118q14-22 26-6t30 {4.0 * sway}t14 18t-22 16v10"
  stroke(pen, body, ink, width: 17.0)
  stroke(pen, body, "#ee8f7a", width: 14.0)
  pen.line_cap = :butt
  pen.set_line_dash([1.2, 7.0])
  stroke(pen, body, "#2b262080", width: 14.0)
  pen.set_line_dash(List<F64>())
  pen.line_cap = :round
  at(pen, 2.0, -74.0 + 4.0 * sway, () => {
    engrave(pen, "M-11 9c-8-27 30-27 22 0l-4-5-3 6-4-6-4 6-3-6z", "#ee8f7a")
    stroke(pen, "M-4-4v1M4-4v1", ink, width: 3.0)
  })
}

fn draw_singer(pen: Pen, time: F64) {
  for ray in 0..9 {
    at(
      pen,
      0.0,
      -104.0,
      turn: pi * (F64(ray) - 4.0) / 8.0,
      () => engrave(pen, "M-5-22l5-16 5 16z", "#f6dd92"),
    )
  }

  engrave(pen, "M-25-104a25 25 0 1 0 50 0a25 25 0 1 0-50 0", "#f0c04c")
  stroke(pen, "M-15-111q5 5 10 0M5-111q5 5 10 0", ink)
  disc(pen, 0.0, -94.0, 5.5 + (time * 2.0).sin(), ink)
  for wave in 0..3 {
    age = cycle(time * 0.3 + F64(wave) / 3.0)
    at(
      pen,
      0.0,
      -76.0 + 24.0 * age,
      scale: 0.7 + age,
      () => stroke(pen, "M-12 0q12 8 24 0", faded(ink, 1.0 - age)),
    )
  }
}

// A fact's mark has the same place in every diagram, so that they can be compared.
fn draw_mark(pen: Pen, theory: Theory, fact: Finding, index: Int) {
  verdict = theory.verdict(fact)
  if verdict is :fits | :silent { return }
  spot = polar(74.0, 0.25 * pi + 0.1 * pi * F64(index * 7 % 16))
  at(pen, spot.x, spot.y, turn: 0.3 * F64(index % 3 - 1), () => {
    if verdict == :excused {
      fill(pen, "M-11-11h22v22h-22z", "#efc76a")
      stroke(pen, "M-5-13v5M5-13v5M-5 8v5M5 8v5M-13-5h5M-13 5h5M8-5h5M8 5h5", ink, width: 1.0)
      stroke(pen, "M-4-4l8 8M4-4l-8 8", "#a82c22")
    } else {
      stroke(pen, "M-8-8l16 16M8-8l-16 16", "#a82c22", width: 5.0)
    }
  })
}

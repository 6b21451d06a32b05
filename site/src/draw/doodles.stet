// A drawing for each excuse. Each fits a square of 64 units around the origin.
import browser
import ../rules/ideas { Excuse }
import ./paint { Pen, at, fill, stroke }

pub const ink = "#2b2620"

const brass = "#e3b955"
const rose = "#e59a8a"
const sky = "#a9cbd8"
const leaf = "#a5c67e"
const lilac = "#bfa8dc"
const bone = "#fffdf5"

// Each has a color, a shape to fill with it, and lines to draw over that.
table doodle_of(excuse: Excuse) -> (Str, Str, Str) {
  :throat   => (bone, "M-18 8c-18 0-16-22-2-20c0-16 22-18 26-6c14-10 30 6 18 16c6 14-12 20-18 12l-22 16 4-16z", "M-15 1l3-10 3 10m-5-3h4M-5-9v10m0-5h5m0-5v10M9-9h-5v10h5m-5-5h4M13 1v-10l3 6 3-6v10")
  :flute    => (brass, "M-30 20l50-42 7 8-50 42z", "M-13 12h.1M-6 6h.1M1 0h.1M8-6h.1M14-17l7 8M-24 15l7 8M-18-10v-16l9-3v15m-9 4a3 2.5 0 1 1 0-.1m9-4a3 2.5 0 1 1 0-.1")
  :wheels   => (brass, "M-28 8a20 20 0 1 0 40 0a20 20 0 1 0-40 0M6-15a11 11 0 1 0 22 0a11 11 0 1 0-22 0M-6-24a6 6 0 1 0 12 0a6 6 0 1 0-12 0", "M-28 8h40M-8-12v40M-22-6l28 28M6-6l-28 28M6-15h22M17-26v22M-23 8a15 15 0 1 0 30 0a15 15 0 1 0-30 0")
  :jack     => (rose, "M-20 30l6-14h28l6 14zM-5 16v-30h10v30zM-24-14v-6h48v6z", "M-5 12l10-4M-5 5l10-4M-5-2l10-4M10 16l20-14M-14-25l4-6 4 6M6-25l4-6 4 6")
  :stairs   => (sky, "M0-28l-22 4v5l22-3zM0-17l-13 7v5l13-6zM0-8l15 6v5l-15-5zM0 2l24 3v5l-24-2zM0 11l13 7v5l-13-6zM0 20l-18 5v5l18-4z", "M0-32v63M-22-32q-2 14 22 14t24 14q0 12-24 12t-18 10v7")
  :office   => (bone, "M-21-8a21 21 0 1 0 42 0a21 21 0 1 0-42 0M-17 19h34v12h-34z", "M-13-8h13l7 12M0-29v4M0 13v-4M21-8h-4M-10 12l-3 7M10 12l3 7M-11 25h22")
  :key      => (brass, "M-3 22v-24c-12 10-27 2-27-11s18-19 30-3c12-16 30-10 30 3s-15 21-27 11v24h5v8h-16v-8z", "M-22-13a5 5 0 1 0 10 0a5 5 0 1 0-10 0M12-13a5 5 0 1 0 10 0a5 5 0 1 0-10 0")
  :seasick  => (leaf, "M-20-10a20 20 0 1 0 40 0a20 20 0 1 0-40 0", "M-12-18l7 3-7 3M12-18l-7 3 7 3M-10 0q2.5-5 5 0t5 0t5 0t5 0M-30 19q7.5-8 15 0t15 0t15 0t15 0M-30 28q7.5-8 15 0t15 0t15 0t15 0")
  :ball     => (rose, "M-27 0a27 27 0 1 0 54 0a27 27 0 1 0-54 0", "M-21-17q21 6 42 0M-26-7q26 7 52 0M-26 5q12 3 22 3M-21 16q21 7 42 0M3 10a8 4.5 0 1 0 16 0a8 4.5 0 1 0-16 0")
  :fever    => (rose, "M-5 12v-38a5 5 0 0 1 10 0v38a10 10 0 1 1-10 0z", "M0 21v-42M5-18h5M5-10h5M5-2h5M-16 0q-6-6 0-12t0-12M20 0q-6-6 0-12t0-12")
  :kettle   => (sky, "M-18 26q-8-34 14-34t17 20q7 0 9-16h8q-2 26-16 24l-1 6z", "M-17-1c-8-30 32-30 25-2M-4-8v-4M-15-2q11 4 22 0M25-10q-5-5 0-10t0-10")
  :scarf    => (rose, "M-26-24q24 10 48 0q6 9 0 17l-6 3 9 28-14 4-9-29q-16 1-28-6q-6-8 0-17z", "M-16-21v17M-5-19v17M7-20l-4 17M4 6l14-4M8 16l13-4M13 28l1 4M18 26l1 5M23 25l1 5")
  :dead     => (sky, "M-10 24v-34a18 18 0 0 1 36 0v34z", "M-2-3v-11q7 1 0 6l4 5M7-14v11M13-3v-11q8 2 0 6M-16-10h-12M-16 2h-16M-16 14h-10M-7 28a4 4 0 1 0 8 0a4 4 0 1 0-8 0M15 28a4 4 0 1 0 8 0a4 4 0 1 0-8 0")
  :hat      => (lilac, "M-15 14l-4-38q19-7 38 0l-4 38q10-1 15-5q0 16-30 16t-30-16q5 4 15 5z", "M-16 4q16 5 32 0M-15 14q15 5 30 0M-19-24q19 6 38 0M13 5q16-10 14-26q-12 8-14 26")
  :faith    => (brass, "M0-22l25 44h-50z", "M-11 9q11-12 22 0q-11 10-22 0M0 6v5M-10-18l-8-9M10-18l8-9M-17-5l-12-5M17-5l12-5M0-27v-5M-23 7h-8M23 7h8")
  :rails    => (brass, "M-27 28v-6h54v6zM-22 14v-5h44v5zM-17 1v-4h34v4zM-13-11v-3h26v3zM-10-21v-3h20v3z", "M-20 32l16-62M20 32l-16-62")
  :bent     => (lilac, "M-26-22q13-12 26 0t26 0q-10 12 0 22t0 22q-13 12-26 0t-26 0q10-12 0-22t0-22z", "M-26 0q13-12 26 0t26 0M0-22q-10 12 0 22t0 22M-13-28q-10 12 0 22t0 22M13-16q-10 12 0 22t0 22")
  :corset   => (rose, "M-22-26q11-6 22 4q11-10 22-4q-3 18-14 27q12 9 16 23q-14-2-24 6q-10-8-24-6q4-14 16-23q-11-9-14-27z", "M-5-15l10 7-10 7 10 7-10 7 10 7M5-15l-10 7 10 7-10 7 10 7-10 7")
  :tooth    => (bone, "M-24-26q12-8 24-2q12-6 24 2q4 30-22 58q0-20-14-32t-12-26z", "M-24-19q12 8 24 1q12 7 24-1M14-8q-1 10-6 18")
  :crown    => (brass, "M-22 14l-6-34 16 14 12-20 12 20 16-14-6 34zM-14 23l6-1-2 7zM4 21l7 4-7 5zM17 20l5 2-3 4z", "M-23 6h46M0-6l3 4-3 4-3-4z")
  :hook     => (sky, "M8-16v30a16 16 0 0 1-32 2v-16l11 13-6-1a11 12 0 1 0 22 2v-30zM1-20a4.5 4.5 0 1 0 9 0a4.5 4.5 0 1 0-9 0", "M5.5-22q4-8 20-10")
  :leash    => (rose, "M-13-32h22v10q9 4 9 12l-3 10q-14 7-29 0q-5-12 1-22z", "M-13-23h22M-7-9v10M1-9v11M8-9v11M-2 3c-30 14-16 30-2 20s-14-12-8 0s22 8 24 2M12 24a8 4 0 1 0 16 0a8 4 0 1 0-16 0")
  :attics   => (leaf, "M-28 30l12-18h32l12 18zM-20 12l9-15h22l9 15zM-13-3l7-12h12l7 12zM-8-15l8-15 8 15z", "M-10 26v-8h6v8zM4 26v-8h6v8zM-3 8v-7h6v7zM0-7v-4")
  :salad    => (leaf, "M-24 4c-10-14 4-22 10-14c-2-18 20-20 20-4c10-12 28 4 18 18zM-28 4h56q-2 18-18 21v4h-20v-4q-16-3-18-21z", "M-12 4l-5-9M-2 4l-2-20M8 4l6-11M-22 12h44M20-12l8-18")
  :lectures => (lilac, "M-16-4v16q16 10 32 0v-16l-16 7zM-31-11l31-14 31 14-31 14z", "M0-11l24 6v22m0 0l-3 10m3-10v11m0-11l3 10")
  :anchor   => (sky, "M-3-17v5h-11v5h11v28q-13-2-18-12l6-1-13-9 0 16 3-4q8 14 25 17q17-3 25-17l3 4 0-16-13 9 6 1q-5 10-18 12v-28h11v-5h-11v-5a7 7 0 1 0-6 0z", "M0-24v1")
  :eye      => (bone, "M-31 3q31-34 62 0q-31 32-62 0z", "M-13 2a13 13 0 1 0 26 0a13 13 0 1 0-26 0M-4 2a4 4 0 1 0 8 0a4 4 0 1 0-8 0M-1 2h2M0-14v-10M-12-12l-4-9M12-12l4-9M-22-6l-6-7M22-6l6-7")
  :ear      => (rose, "M-12-10c0-28 40-26 38 0c-1 16-14 18-16 30c-2 14-20 12-20-2c8-6 2-16-2-28z", "M-4-10c2-16 24-14 22 0c-1 8-6 10-8 14M-2-6c10-2 12 12 2 14M-20-10q-6 10 0 20M-27-16q-9 16 0 32")
}

pub fn draw_doodle(pen: Pen, excuse: Excuse, time: F64) {
  (color, shape, lines) = doodle_of(excuse)
  turn = if excuse == :wheels { time * 0.5 } else { 0.1 * (time * 1.1 + F64(Int(excuse))).sin() }
  at(pen, 0.0, 0.0, turn: turn, () => {
    engrave(pen, shape, color)
    stroke(pen, lines, ink)
  })
}

// Fills a shape with a wash of color, and outlines it in ink.
pub fn engrave(pen: Pen, shape: Str, color: Str) {
  fill(pen, shape, color)
  stroke(pen, shape, ink)
}

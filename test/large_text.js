// Runs for large_text.py. It measures the game in a frame, which it sets to each width in turn.

const papers = ["Theories", "Tests", "Ledger", "Scholars", "Pamphlets", "Chronicle"]

let frame
const all = selector => [...frame.contentDocument.querySelectorAll(selector)]

// Words may spill out of their element's box, so they're measured themselves.
function boxOfWords(element) {
  const range = new Range()
  range.selectNodeContents(element)
  return range.getBoundingClientRect()
}

const isInside = (box, outer) =>
  outer.left <= box.left && box.right <= outer.right && outer.top <= box.top && box.bottom <= outer.bottom

function overlap(one, other) {
  return Math.min(one.right, other.right) > Math.max(one.left, other.left)
    && Math.min(one.bottom, other.bottom) > Math.max(one.top, other.top)
}

function* bannerFaults() {
  const banner = all("#banner")[0].getBoundingClientRect()
  const parts = [
    ...all("#banner :is(small, b)").map(it => ({ name: labelOf(it), box: boxOfWords(it) })),
    ...all("#banner button").map(it => ({ name: labelOf(it), box: it.getBoundingClientRect() })),
  ]
  if (parts.length !== 5) throw new Error("The banner should have two lines and three buttons.")
  for (const [at, part] of parts.entries()) {
    if (!isInside(part.box, banner)) yield `"${part.name}" isn't inside the banner`
    for (const other of parts.slice(0, at)) {
      if (overlap(part.box, other.box)) yield `"${part.name}" covers "${other.name}"`
    }
  }
}

function* paperFaults() {
  const [page] = all("html")
  if (page.scrollWidth > page.clientWidth) yield "the page scrolls sideways"
  for (const part of all(".desk > [role=tablist], .papers, .papers *")) {
    if (part.scrollWidth <= part.clientWidth) continue
    if (/auto|scroll/.test(getComputedStyle(part).overflowX)) yield `${part.role ?? part.className} scrolls sideways`
  }
}

// A layout is tightest just past the width where it begins, so each of those is among the widths.
function widthsToTry() {
  const styles = all("style").map(style => style.textContent).join("")
  const rem = parseFloat(getComputedStyle(document.documentElement).fontSize)
  const limits = [...styles.matchAll(/@media[^{]*?([\d.]+)rem\)/g)].map(found => Math.floor(found[1] * rem))
  const widths = [360, 390, 500, 768, 1024, 1280, ...limits.flatMap(limit => [limit, limit + 1])]
  return [...new Set(widths)].filter(width => 360 <= width && width <= 1280).sort((a, b) => a - b)
}

const endorsing = (school, seasons) => Array(seasons).fill({ endorse: school })

const everyFact = [
  { endorse: "singer" }, { run: "bait" }, { run: "prayer" }, { run: "pulse" }, { endorse: "worm" },
  { run: "gong" }, { endorse: "upstairs" }, { run: "survey" }, { run: "hail" }, { endorse: "upstairs" },
]

// Between them, these have the longest banner, drill number and ledger, and a list with pages.
const scenes = [
  {
    name: "a finished telling",
    save: { seed: 1782, decisions: endorsing("worm", 10) },
    presses: ["Chronicle", "Look back: Season 10"],
  },
  {
    name: "an unfinished one with every fact",
    save: { seed: 1782, decisions: everyFact, is_reading: true },
    presses: ["Chronicle", "Look back: Season 10"],
  },
  {
    name: "the Day of telling 101",
    save: { seed: 4294967295, decisions: endorsing("singer", 10), earlier: Array(100).fill(endorsing("roof", 10)) },
    presses: ["Chronicle", "Look back: The Day"],
  },
  { name: "season 1", save: { seed: 1782 }, presses: [] },
]

async function survey() {
  const faults = {}
  function measure(place, faultsNow) {
    for (const width of widthsToTry()) {
      frame.style.width = `${width}px`
      for (const fault of faultsNow()) (faults[`${fault}, in ${place}`] ??= []).push(width)
    }
  }

  for (const { name, save, presses } of scenes) {
    frame = await openInFrame(save, 360, 640)
    const page = frame.contentDocument
    for (const label of presses) await press(label, { page })
    if (presses.length > 0) measure(name, bannerFaults)
    for (const paper of papers) {
      await press(paper, { page })
      measure(`${paper} of ${name}`, paperFaults)
    }
    frame.remove()
  }

  const fontSize = getComputedStyle(document.documentElement).fontSize
  return { fontSize, isTouch: matchMedia("(pointer: coarse)").matches, faults }
}

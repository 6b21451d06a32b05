// Runs in the page for legible_labels.py. It holds back the canvases' labels, and when each frame is
// finished, looks at all that was drawn where they would have been.

const faults = new Set()
const seen = new Set()

// Each frame is a quarter of a second on the page's clock, so that things soon come to rest.
let clock = 0
const requestFrame = window.requestAnimationFrame.bind(window)
requestFrame(function tick() { clock += 250; requestFrame(tick) })
window.requestAnimationFrame = callback => requestFrame(() => callback(clock))

async function waitSeconds(seconds) {
  for (const end = clock + 1000 * seconds; clock < end;) await nextFrame()
}

const isDepth = text => /^[\d,]+ m$/.test(text)
const isLetter = text => /^[a-z]\.$/.test(text)

const heldBack = new WeakMap()
const pens = CanvasRenderingContext2D.prototype
const { clearRect, fillText } = pens

pens.fillText = function (text, x, y) {
  if (!isDepth(text) && !isLetter(text)) return fillText.call(this, text, x, y)
  const [ink, place] = [this.measureText(text), this.getTransform()]
  const from = place.transformPoint({ x: x - ink.actualBoundingBoxLeft, y: y - ink.actualBoundingBoxAscent })
  const to = place.transformPoint({ x: x + ink.actualBoundingBoxRight, y: y + ink.actualBoundingBoxDescent })
  const size = parseFloat(this.font.match(/[\d.]+px/)) * place.a
  if (size > 0) heldBack.get(this).labels.push({ text, from, to, size, color: this.fillStyle })
}

// A frame begins with this. A canvas that has just been resized has lost its last one.
pens.clearRect = function (...area) {
  const last = heldBack.get(this)
  if (last?.area === area.join()) for (const label of last.labels) inspect(this, label, last.labels)
  heldBack.set(this, { area: area.join(), labels: [] })
  clearRect.apply(this, area)
}

function pixelsUnder(pen, { from, to }, margin = 0) {
  const [left, top] = [Math.floor(from.x) - margin, Math.floor(from.y) - margin]
  const [right, bottom] = [Math.ceil(to.x) + margin, Math.ceil(to.y) + margin]
  const { data } = pen.getImageData(left, top, right - left, bottom - top)
  return Array.from({ length: data.length / 4 }, (_, at) => data.subarray(4 * at, 4 * at + 4))
}

const overlap = (one, other) => ["x", "y"].every(
  axis => one.from[axis] < other.to[axis] && other.from[axis] < one.to[axis]
)

function inspect(pen, label, all) {
  const { text, from, to } = label
  seen.add(text)
  if (from.x < 0 || from.y < 0 || to.x > pen.canvas.width || to.y > pen.canvas.height) {
    faults.add(`"${text}" is cut off.`)
  }

  if (isDepth(text)) {
    const color = blend([label.color])
    if (pixelsUnder(pen, label).some(pixel => contrast(pixel, color) < 4.5)) faults.add(`"${text}" is faint.`)
    return
  }

  // A letter stands on bare paper, and is a twentieth as high as its diagram.
  const isInked = pixelsUnder(pen, label, 1).some(([red, , , alpha]) => alpha > 16 && red < 240)
  if (isInked || all.some(other => other !== label && overlap(label, other))) faults.add(`"${text}" is touched.`)
  if (Math.abs(label.size / pen.canvas.height - 0.05) > 0.001) faults.add(`"${text}" isn't of the full size.`)
}

// A frame's write reaches the page as another tab's would.
async function openGame(seed, decisions) {
  const heard = new Promise(resolve => addEventListener("storage", resolve, { once: true }))
  const frame = document.body.appendChild(document.createElement("iframe"))
  storeSave({ seed, decisions }, frame.contentWindow.localStorage)
  await heard
  frame.remove()
}

async function watchDiagram(school, seed, decisions) {
  await openGame(seed, decisions)
  await waitSeconds(0.5)
  document.querySelector(`.cover.school-${school}`).click()
  await waitSeconds(6)
}

const patches = (school, excuses) => excuses.map(excuse => ({ patch: [school, excuse] }))

const excuses = (
  "throat flute wheels jack stairs office key seasick ball fever kettle scarf dead hat faith rails " +
  "bent corset tooth crown hook leash attics salad lectures anchor eye ear"
).split(" ")

async function survey() {
  await untilDrawn()

  // These drills are above the Farms, Old Town and the Docks.
  for (const seed of [7, 2, 1782]) {
    for (let seasons = 0; seasons < 10; seasons++) {
      await openGame(seed, Array(seasons).fill({ endorse: "worm" }))
      await waitSeconds(2)
    }
  }

  await watchDiagram("roof", 59, [
    ...patches("roof", ["flute", "jack"]),
    { endorse: "singer" },
    ...patches("roof", ["office", "kettle", "dead", "hat", "corset", "key"]),
  ])

  // Thirteen patches is the most that a search of ten thousand games came to.
  await watchDiagram("roof", 159, [
    { endorse: "singer" },
    ...patches("roof", ["jack", "ball", "flute", "bent", "stairs", "kettle", "key", "seasick", "rails"]),
  ])

  // A replay skips what's refused, so each of these games takes every excuse that it can, in turn.
  for (const school of ["roof", "crack", "worm", "singer", "upstairs"]) {
    for (const first of [0, 7, 14, 21]) {
      const round = patches(school, [...excuses.slice(first), ...excuses.slice(0, first)])
      await watchDiagram(school, first, Array(10).fill(round).flat())
    }
  }

  return { faults: [...faults], seen: [...seen] }
}

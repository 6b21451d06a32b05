// Runs in the page for legible_labels.py. It holds back the canvases' labels, and when each frame is
// finished, looks at all that was drawn where they would have been.

const faults = new Set()
const seen = new Set()

// Each frame is a quarter of a second on the page's clock, so that things soon come to rest.
let clock = 0
const requestFrame = window.requestAnimationFrame.bind(window)
requestFrame(function tick() { clock += 250; requestFrame(tick) })
window.requestAnimationFrame = callback => requestFrame(() => callback(clock))

async function waitSeconds(seconds) {
  for (const end = clock + 1000 * seconds; clock < end;) await new Promise(requestFrame)
}

const isDepth = text => /^[\d,]+ m$/.test(text)

const heldBack = new WeakMap()
const pens = CanvasRenderingContext2D.prototype
const { clearRect, fillText } = pens

pens.fillText = function (text, x, y) {
  if (!isDepth(text)) return fillText.call(this, text, x, y)
  const [ink, place] = [this.measureText(text), this.getTransform()]
  const from = place.transformPoint({ x: x - ink.actualBoundingBoxLeft, y: y - ink.actualBoundingBoxAscent })
  const to = place.transformPoint({ x: x + ink.actualBoundingBoxRight, y: y + ink.actualBoundingBoxDescent })
  heldBack.get(this).labels.push({ text, from, to, color: this.fillStyle })
}

// A frame begins with this. A canvas that has just been resized has lost its last one.
pens.clearRect = function (...area) {
  const last = heldBack.get(this)
  if (last?.area === area.join()) for (const label of last.labels) inspect(this, label)
  heldBack.set(this, { area: area.join(), labels: [] })
  clearRect.apply(this, area)
}

function pixelsUnder(pen, { from, to }) {
  const [left, top] = [Math.floor(from.x), Math.floor(from.y)]
  const { data } = pen.getImageData(left, top, Math.ceil(to.x) - left, Math.ceil(to.y) - top)
  return Array.from({ length: data.length / 4 }, (_, at) => data.subarray(4 * at, 4 * at + 4))
}

function inspect(pen, label) {
  const { text, from, to } = label
  seen.add(text)
  if (from.x < 0 || from.y < 0 || to.x > pen.canvas.width || to.y > pen.canvas.height) {
    faults.add(`"${text}" is cut off.`)
  }

  const color = blend([label.color])
  if (pixelsUnder(pen, label).some(pixel => contrast(pixel, color) < 4.5)) faults.add(`"${text}" is faint.`)
}

// A frame's write reaches the page as another tab's would.
function openGame(seed, decisions) {
  const frame = document.body.appendChild(document.createElement("iframe"))
  frame.contentWindow.localStorage.setItem("ceiling", JSON.stringify({ seed, decisions }))
  frame.remove()
}

async function survey() {
  while (!document.querySelector("#scene")) await new Promise(requestFrame)

  // These drills are above the Farms, Old Town and the Docks.
  for (const seed of [7, 2, 1782]) {
    for (let seasons = 0; seasons < 10; seasons++) {
      openGame(seed, Array(seasons).fill({ endorse: "worm" }))
      await waitSeconds(2)
    }
  }

  return { faults: [...faults], seen: [...seen] }
}

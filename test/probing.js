// Runs in the page before a probe. It has the helpers that probes share, and posts what the probe's
// survey gives.

const saveKey = "ceiling"
const storeSave = (save, storage = localStorage) => storage.setItem(saveKey, JSON.stringify(save))
const storedText = () => localStorage.getItem(saveKey)

const pause = () => new Promise(resolve => setTimeout(resolve, 100))
const nextFrame = () => new Promise(requestAnimationFrame)

// Gives what `look` finds, as soon as it finds anything.
async function until(look, what = look) {
  for (const deadline = Date.now() + 60000; Date.now() < deadline; await nextFrame()) {
    const found = look()
    if (found) return found
  }
  throw new Error(`This never came: ${what}`)
}

const untilDrawn = (page = document) => until(() => page.querySelector("#scene"))

const labelOf = element => element.ariaLabel ?? element.textContent.trim()

function findControl(label, { page = document, selector = "button:enabled" } = {}) {
  const look = () => [...page.querySelectorAll(selector)].find(it => labelOf(it) === label)
  return until(look, `a control that says "${label}"`)
}

async function press(label, where) {
  const control = await findControl(label, where)
  control.click()
  await nextFrame()
}

// A window can't be as narrow as a phone, so this opens the game in a frame, in place of the page's own.
async function openInFrame(save, width, height, address = "/index.html") {
  await untilDrawn()
  document.querySelector("main").hidden = true
  storeSave(save)

  const frame = document.createElement("iframe")
  frame.style = `width: ${width}px; height: ${height}px; border: 0`
  frame.src = address
  await new Promise(resolve => {
    frame.onload = resolve
    document.body.append(frame)
  })
  await untilDrawn(frame.contentDocument)
  return frame
}

// Painting the colors over each other lets the browser read and blend them.
function blend(colors) {
  const pen = new OffscreenCanvas(1, 1).getContext("2d")
  for (const color of colors) {
    pen.fillStyle = color
    pen.fillRect(0, 0, 1, 1)
  }
  return pen.getImageData(0, 0, 1, 1).data
}

function luminance(pixel) {
  const [red, green, blue] = [...pixel]
    .map(byte => byte / 255)
    .map(share => share <= 0.04045 ? share / 12.92 : ((share + 0.055) / 1.055) ** 2.4)
  return 0.2126 * red + 0.7152 * green + 0.0722 * blue
}

function contrast(one, other) {
  const levels = [luminance(one), luminance(other)]
  return (Math.max(...levels) + 0.05) / (Math.min(...levels) + 0.05)
}

// The survey waits until the whole of the probe has run.
Promise.resolve()
  .then(survey)
  .catch(error => ({ error: error.message }))
  .then(report => fetch("/report", { method: "POST", body: JSON.stringify(report) }))

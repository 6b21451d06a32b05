// Runs for large_text.py. It puts the page in a frame, since a window can't be as narrow as a phone.

const frame = document.createElement("iframe")
const papers = ["Theories", "Tests", "Ledger", "Scholars", "Pamphlets", "Chronicle"]

const all = selector => [...frame.contentDocument.querySelectorAll(selector)]
const labelOf = element => element.ariaLabel ?? element.textContent.trim()
const nextFrame = () => new Promise(requestAnimationFrame)

async function open(save) {
  localStorage.setItem("ceiling", JSON.stringify(save))
  frame.style = "width: 360px; height: 640px; border: 0"
  frame.src = "/index.html"
  await new Promise(resolve => {
    frame.onload = resolve
    document.body.append(frame)
  })
  while (all("#scene").length === 0) await nextFrame()
}

async function press(label) {
  const found = all("button").find(button => labelOf(button) === label)
  if (!found) throw new Error(`No button says "${label}".`)
  found.click()
  await nextFrame()
}

// Words may spill out of their element's box, so they're measured themselves.
function boxOfWords(element) {
  const range = new Range()
  range.selectNodeContents(element)
  return range.getBoundingClientRect()
}

const isInside = (box, outer) =>
  outer.left <= box.left && box.right <= outer.right && outer.top <= box.top && box.bottom <= outer.bottom

// A font's box is taller than its letters, so two lines of words may share a few pixels.
function overlap(one, other, slack) {
  return Math.min(one.right, other.right) > Math.max(one.left, other.left)
    && Math.min(one.bottom, other.bottom) > Math.max(one.top, other.top) + slack
}

function* bannerFaults() {
  const banner = all("#banner")[0].getBoundingClientRect()
  const parts = [
    ...all("#banner :is(small, b)").map(it => ({ name: labelOf(it), box: boxOfWords(it), isWords: true })),
    ...all("#banner button").map(it => ({ name: labelOf(it), box: it.getBoundingClientRect() })),
  ]
  if (parts.length !== 5) throw new Error("The banner should have two lines and three buttons.")
  for (const [at, part] of parts.entries()) {
    if (!isInside(part.box, banner)) yield `"${part.name}" isn't inside the banner`
    for (const other of parts.slice(0, at)) {
      const slack = part.isWords && other.isWords ? 2 : 0
      if (overlap(part.box, other.box, slack)) yield `"${part.name}" covers "${other.name}"`
    }
  }
}

function* paperFaults(paper) {
  const [page] = all("html")
  if (page.scrollWidth > page.clientWidth) yield `the page scrolls sideways at ${paper}`
}

async function survey() {
  while (!document.querySelector("#scene")) await nextFrame()
  document.querySelector("main").hidden = true
  await open({ seed: 1782, decisions: Array(10).fill({ endorse: "worm" }) })
  await press("Chronicle")
  await press("Look back: Season 10")
  const faults = [...bannerFaults()]
  for (const paper of papers) {
    await press(paper)
    faults.push(...paperFaults(paper))
  }
  return { fontSize: getComputedStyle(document.documentElement).fontSize, faults }
}

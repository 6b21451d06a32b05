// Runs in the page for many_tellings.py. It adds a telling to a save that nearly fills the storage.

const count = 20000
const schools = ["roof", "crack", "worm", "singer", "upstairs"]

// A telling's endorsements are the digits of its index, in base five.
const tellingAt = index => Array.from(
  { length: 10 }, (_, season) => ({ endorse: schools[Math.floor(index / 5 ** season) % 5] })
)

const earlier = Array.from({ length: count - 1 }, (_, index) => tellingAt(index))
localStorage.setItem("ceiling", JSON.stringify({ seed: 1782, decisions: tellingAt(count - 1), earlier }))

const labelOf = button => button.ariaLabel ?? button.textContent.trim()
const nextFrame = () => new Promise(requestAnimationFrame)

async function survey() {
  while (!document.querySelector("#scene")) await nextFrame()
  const milliseconds = { opening: Math.round(performance.now()) }

  async function press(label, selector = "button") {
    const start = performance.now()
    const found = [...document.querySelectorAll(selector)].find(it => labelOf(it).startsWith(label))
    if (!found) throw new Error(`Nothing says "${label}".`)
    found.click()
    await nextFrame()
    await nextFrame()
    milliseconds[label] = Math.round(performance.now() - start)
  }

  await press("Open the Chronicle")
  await press("Telling 19995", "label")
  await press("Look back: Season 5")
  await press("Next entry")
  await press("Decide again: Season 10")
  await press("The Worm", "[role=tab]")
  await press("Endorse the Worm")
  await press("Chronicle")
  await press("Wait for the Day")
  const rows = [...document.querySelectorAll(".telling b")].map(row => row.textContent)
  return { milliseconds, rows, kept: JSON.parse(localStorage.getItem("ceiling")).earlier.length }
}

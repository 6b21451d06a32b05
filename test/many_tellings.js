// Runs in the page for many_tellings.py. It adds a telling to a save that nearly fills the storage.

const count = 20000
const schools = ["roof", "crack", "worm", "singer", "upstairs"]

// A telling's endorsements are the digits of its index, in base five.
const tellingAt = index => Array.from(
  { length: 10 }, (_, season) => ({ endorse: schools[Math.floor(index / 5 ** season) % 5] })
)

const earlier = Array.from({ length: count - 1 }, (_, index) => tellingAt(index))
storeSave({ seed: 1782, decisions: tellingAt(count - 1), earlier })

async function survey() {
  await untilDrawn()
  const milliseconds = { opening: Math.round(performance.now()) }

  async function timePress(label, where) {
    const start = performance.now()
    await press(label, where)
    await nextFrame()
    milliseconds[label] = Math.round(performance.now() - start)
  }

  await timePress("Open the Chronicle")
  await timePress("Telling 19995", { selector: ".telling b" })
  await timePress("Look back: Season 5")
  await timePress("Next entry")
  await timePress("Decide again: Season 10")
  await timePress("The Worm", { selector: ".cover strong" })
  await timePress("Endorse the Worm")
  await timePress("Chronicle")
  await timePress("Wait for the Day")
  const rows = [...document.querySelectorAll(".telling b")].map(row => row.textContent)
  return { milliseconds, rows, kept: JSON.parse(storedText()).earlier.length }
}

// Runs in the page for legible_buttons.py, and gives the contrast of each button that it comes to.

// These bring up the notices that a save can't be read, and that a save has failed.
localStorage.setItem(saveKey, "the roof is solid")
Storage.prototype.setItem = () => { throw new DOMException("Full", "QuotaExceededError") }

function contrastOf(button) {
  for (const transition of button.getAnimations()) transition.finish()
  const behind = []
  for (let element = button; element; element = element.parentElement) {
    behind.unshift(getComputedStyle(element).backgroundColor)
  }
  return contrast(blend(behind), blend([...behind, getComputedStyle(button).color]))
}

// Between them, these presses open each dialog, the tests, a gazette, the Day and the Chronicle.
const presses = [
  "How to play", "To the Academy", "New game", "Keep playing", "Attach an excuse", "Cancel", "Tests",
  "Theories", ...Array(9).fill(["Stand by the Solid Roof", "Next season"]).flat(),
  "Stand by the Solid Roof", "Wait for the Day", "Open the Chronicle", "Look back: Season 2",
  "Back to the present", "Play again", "Dismiss",
]

async function survey() {
  const buttons = {}
  for (const label of presses) {
    await pause()
    const next = await findControl(label)
    for (const button of document.querySelectorAll("button:enabled")) {
      buttons[labelOf(button)] = Math.min(contrastOf(button), buttons[labelOf(button)] ?? Infinity)
    }
    next.click()
  }
  return { scheme: matchMedia("(prefers-color-scheme: dark)").matches ? "dark" : "light", buttons }
}

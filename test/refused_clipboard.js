// Runs in the page for refused_clipboard.py. The game is in a frame, since a window can't be as
// narrow as a phone.

const pause = () => new Promise(resolve => setTimeout(resolve, 100))

async function until(find) {
  for (let tries = 0; tries < 300; tries++) {
    await pause()
    if (find()) return find()
  }
  throw new Error(`This never came true: ${find}`)
}

async function pressWith(clipboard, seed, width) {
  const save = JSON.stringify({ seed })
  localStorage.setItem("ceiling", save)
  const frame = document.createElement("iframe")
  Object.assign(frame, { src: "/index.html?from=mail", width, height: 800 })
  await new Promise(resolve => document.documentElement.appendChild(frame).onload = resolve)

  const { contentWindow: view, contentDocument: page } = frame
  const button = label => [...page.querySelectorAll("button")].find(it => it.textContent === label)
  const press = async label => (await until(() => button(label))).click()
  const allow = value => Object.defineProperty(view.navigator, "clipboard", { value, configurable: true })

  // The refusal has to take back an earlier "Link copied".
  allow({ writeText: async () => {} })
  await press("Chronicle")
  await press("Copy a link")
  await until(() => page.body.innerText.includes("Link copied"))
  allow(clipboard)
  await press("Copy a link")
  const link = await until(() => page.querySelector(".sharing code"))
  await pause()
  const selected = [view.getSelection().toString()]

  // The keyboard leaves the link, and comes back to it.
  button("Copy a link").focus()
  view.getSelection().removeAllRanges()
  link.focus()
  selected.push(view.getSelection().toString())

  const box = link.getBoundingClientRect()
  const report = {
    shown: link.innerText,
    selected,
    says_copied: page.body.innerText.includes("Link copied"),
    is_in_sight: 0 <= box.left && box.right <= width && 0 <= box.top && box.bottom <= 800,
    scrolls_sideways: [page.documentElement, link].some(it => it.scrollWidth > it.clientWidth),
    is_save_kept: localStorage.getItem("ceiling") === save,
  }
  frame.remove()
  return report
}

async function survey() {
  await until(() => document.querySelector("#scene"))
  const refusing = { writeText: () => Promise.reject(new DOMException("No", "NotAllowedError")) }

  // A page that isn't served securely has no clipboard at all.
  const presses = [await pressWith(refusing, 1782, 390), await pressWith(undefined, 4294967295, 320)]
  return { origin: location.origin, presses }
}

// Runs in the page for refused_clipboard.py. It copies a link in a frame as narrow as a phone.

async function pressWith(clipboard, seed, width) {
  const frame = await openInFrame({ seed }, width, 800, "/index.html?from=mail")
  const { contentWindow: view, contentDocument: page } = frame
  const allow = value => Object.defineProperty(view.navigator, "clipboard", { value, configurable: true })

  // The refusal has to take back an earlier "Link copied".
  allow({ writeText: async () => {} })
  await press("Chronicle", { page })
  await press("Copy a link", { page })
  await until(() => page.body.innerText.includes("Link copied"))
  allow(clipboard)
  await press("Copy a link", { page })
  const link = await until(() => page.querySelector(".sharing code"))
  await pause()
  const selected = [view.getSelection().toString()]

  // The keyboard leaves the link, and comes back to it.
  const button = await findControl("Copy a link", { page })
  button.focus()
  view.getSelection().removeAllRanges()
  link.focus()
  selected.push(view.getSelection().toString())

  const box = link.getBoundingClientRect()
  const report = {
    shown: link.innerText,
    selected,
    says_copied: page.body.innerText.includes("Link copied"),
    is_in_sight: 0 <= box.left && box.right <= width && 0 <= box.top && box.bottom <= 800,
    scrolls_sideways: [page.documentElement, link].some(it => it.scrollWidth > it.clientWidth),
    is_save_kept: storedText() === JSON.stringify({ seed }),
  }
  frame.remove()
  return report
}

async function survey() {
  const refusing = { writeText: () => Promise.reject(new DOMException("No", "NotAllowedError")) }

  // A page that isn't served securely has no clipboard at all.
  const presses = [await pressWith(refusing, 1782, 390), await pressWith(undefined, 4294967295, 320)]
  return { origin: location.origin, presses }
}

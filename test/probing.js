// Runs in the page after a probe, and posts what its survey gives.

// Painting the colors over each other lets the browser read and blend them.
function blend(colors) {
  const pen = new OffscreenCanvas(1, 1).getContext("2d")
  for (const color of colors) {
    pen.fillStyle = color
    pen.fillRect(0, 0, 1, 1)
  }
  return pen.getImageData(0, 0, 1, 1).data
}

function luminance(pixel) {
  const [red, green, blue] = [...pixel]
    .map(byte => byte / 255)
    .map(share => share <= 0.04045 ? share / 12.92 : ((share + 0.055) / 1.055) ** 2.4)
  return 0.2126 * red + 0.7152 * green + 0.0722 * blue
}

function contrast(one, other) {
  const levels = [luminance(one), luminance(other)]
  return (Math.max(...levels) + 0.05) / (Math.min(...levels) + 0.05)
}

survey()
  .catch(error => ({ error: error.message }))
  .then(report => fetch("/report", { method: "POST", body: JSON.stringify(report) }))

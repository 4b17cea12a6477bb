// Reads the pixels of a screenshot.
import assert from "node:assert"
import { inflateSync } from "node:zlib"

function nearest(target, values) {
  return values.reduce((best, it) => (Math.abs(target - it) < Math.abs(target - best) ? it : best))
}

// A row is stored as its difference from a guess, which PNG makes in one of five ways.
function guess(filter, left, above, corner) {
  switch (filter) {
    case 0: return 0
    case 1: return left
    case 2: return above
    case 3: return (left + above) >> 1
    default: return nearest(left + above - corner, [left, above, corner])
  }
}

export function decodePng(png) {
  const [width, height] = [png.readUInt32BE(16), png.readUInt32BE(20)]
  assert(png[24] === 8 && png[25] === 2, "a screenshot has three bytes to a pixel")
  const chunks = []
  for (let at = 8; at < png.length; at += 12 + png.readUInt32BE(at)) {
    const body = png.subarray(at + 8, at + 8 + png.readUInt32BE(at))
    if (png.toString("latin1", at + 4, at + 8) === "IDAT") chunks.push(body)
  }

  const bytes = inflateSync(Buffer.concat(chunks))
  const stride = 1 + 3 * width
  const byte = (x, y) => (x < 0 || y < 0 ? 0 : bytes[y * stride + 1 + x])
  for (let y = 0; y < height; y++) {
    for (let x = 0; x < 3 * width; x++) {
      bytes[y * stride + 1 + x] +=
        guess(bytes[y * stride], byte(x - 3, y), byte(x, y - 1), byte(x - 3, y - 1))
    }
  }

  const colorAt = (x, y) => [0, 1, 2].map(part => byte(3 * Math.floor(x) + part, Math.floor(y)))
  return {
    png,
    middleOf: box => colorAt(box.x + box.width / 2, box.y + box.height / 2),
    colorsIn(box) {
      assert(box.bottom <= height, "the window is too short to show it")
      const colors = []
      for (let y = box.y; y < box.bottom; y++) {
        for (let x = box.x; x < box.right; x++) colors.push(colorAt(x, y))
      }

      return colors
    },
  }
}

// These two are as WCAG defines them.
function luminance(color) {
  const [red, green, blue] = color
    .map(part => part / 255)
    .map(part => (part <= 0.04045 ? part / 12.92 : ((part + 0.055) / 1.055) ** 2.4))
  return 0.2126 * red + 0.7152 * green + 0.0722 * blue
}

export function contrast(one, other) {
  const levels = [luminance(one) + 0.05, luminance(other) + 0.05]
  return Math.max(...levels) / Math.min(...levels)
}

#!/usr/bin/env node
// With forced colors on, the browser repaints the page in a theme's colors, but not the canvas.
// This measures screenshots, to check that nothing is lost that way.
import { withTab } from "./support/chromium.mjs"
import { contrast } from "./support/picture.mjs"

const themes = ["dark", "light"]
const desktop = [1280, 800]
const upright = [390, 1400]
const sideways = [844, 390]

// This is WCAG's least contrast for a graphic.
const legible = 3

const hunt = { hunt: "pasture" }
const night = (...sharing) => [hunt, ...sharing, { sup: "modest" }]
const season = (nights, pleas) =>
  Array.from({ length: nights }, (_, at) => night(pleas.includes(at + 1) ? "beg" : "settle")).flat()

const firstDusk = { seed: 1000000007, moves: [] }
const ending = { seed: 1000000007, moves: season(18, [1, 2, 7, 12]) }
const unfed = { seed: 1000000153, moves: [...season(1, []), hunt, "beg"] }
const owing = { ...unfed, moves: [...unfed.moves, { ask: 1 }, { sup: "modest" }, hunt] }

// By now you've broken your promise, so some hearts are cracked.
const distrusted = { ...owing, moves: [...owing.moves, ...season(3, [3]).slice(1)] }

function expect(isTrue, what) {
  if (isTrue) return
  console.error(`failed: ${what}`)
  process.exitCode = 1
}

function boxes(tab, selector) {
  return tab.run(
    it => [...document.querySelectorAll(it)].map(match => match.getBoundingClientRect().toJSON()),
    selector,
  )
}

// Hides each match for good. How well it stood out is the most that this changes any of its pixels.
async function contrasts(tab, selector) {
  const [places, shown] = [await boxes(tab, selector), await tab.screenshot()]
  await tab.run(
    it => document.querySelectorAll(it).forEach(match => (match.style.visibility = "hidden")),
    selector,
  )
  const hidden = await tab.screenshot()
  return places.map(box => {
    const behind = hidden.colorsIn(box)
    return Math.max(1, ...shown.colorsIn(box).map((color, at) => contrast(color, behind[at])))
  })
}

async function legibleCount(tab, selector) {
  return (await contrasts(tab, selector)).filter(it => it >= legible).length
}

async function checkFirstDusk(tab, theme) {
  await tab.open(firstDusk, desktop, theme)
  for (const [ground, faces] of [["pasture", "0,0,0,1,1,1"], ["forest", "0,0,0,0,2,4"]]) {
    const drops = []
    for (let side = 1; side <= 6; side++) {
      drops.push(await legibleCount(tab, `.${ground} :nth-child(${side} of .face) i`))
    }

    expect(`${drops}` === faces, `${theme}: the ${ground} faces read ${faces}, and not ${drops}`)
    expect(await legibleCount(tab, `.${ground} .face`) === 6, `${theme}: six ${ground} faces show`)
  }

  // Just inside its left edge, each night shows what's behind its icon.
  const picture = await tab.screenshot()
  const nights = await boxes(tab, ".calendar li")
  const [tonight, ...others] = nights.map(box => picture.middleOf({ ...box, width: 6 }))
  expect(others.every(it => contrast(it, tonight) >= legible), `${theme}: night 1 is marked`)
  expect(await legibleCount(tab, ".tag .hearts svg") === 21, `${theme}: every heart can be read`)
}

async function checkEnding(tab, theme) {
  await tab.open(ending, desktop, "ordinary")
  const [you] = await boxes(tab, ".knot[aria-pressed=true]")
  const fur = (await tab.screenshot()).middleOf(you)

  await tab.open(ending, desktop, theme)
  const picture = await tab.screenshot()
  expect(`${picture.middleOf(you)}` === `${fur}`, `${theme}: your portrait is as bright as ever`)
  const [star, red, hollow] = (await boxes(tab, ".web-key i")).map(picture.middleOf)
  expect(`${star}` === "255,243,196", `${theme}: the key's star is pale`)
  expect(`${red}` === "240,72,94", `${theme}: the key's red bead is red`)
  expect(contrast(hollow, [21, 16, 41]) < 1.5, `${theme}: the key's hollow bead is dark`)
  expect(await legibleCount(tab, ".web-key i") === 3, `${theme}: the key's three marks show`)
}

// A mark is any element that's drawn and has no words, such as an icon, a drop or a slider. This
// runs in the page, and finds them all. One that holds others is a backing.
function findMarks() {
  const isDrawn = element =>
    element.matches("svg, input") || getComputedStyle(element).backgroundColor !== "rgba(0, 0, 0, 0)"
      || getComputedStyle(element).borderTopWidth !== "0px"
  const all = [...document.querySelectorAll("main *")]
  const marks = all.filter(element => {
    const box = element.getBoundingClientRect()
    return isDrawn(element) && !element.textContent && box.height > 0 && box.bottom <= innerHeight
  })
  return marks.map(mark => ({
    index: all.indexOf(mark),
    kind: marks.some(other => other !== mark && mark.contains(other)) ? "backing" : "mark",
    name: `${mark.localName} in .${mark.closest("[class]:not(svg)").className}`,
  }))
}

// The marks are found in ordinary colors, since forced ones may leave a mark with no paint at all.
async function measure(tab, screen, colors, found) {
  await tab.open(screen.save, screen.size, colors)
  await tab.run(screen => {
    if (screen.pick) document.querySelector(screen.pick).click()
    if (screen.scrollTo) document.querySelector(screen.scrollTo).scrollIntoView()
  }, screen)
  const marks = found ?? await tab.run(findMarks)
  await tab.run(marks => {
    const all = document.querySelectorAll("main *")
    for (const { index, kind } of marks) all[index].dataset.kind = kind
  }, marks)

  // Each bat is drawn on the canvas, under the middle of its button.
  const picture = await tab.screenshot()
  const bats = (await boxes(tab, ".knot, .tag")).map(picture.middleOf)

  // The marks go first, so that a backing is measured without them.
  const levels = {}
  for (const kind of ["mark", "backing"]) levels[kind] = await contrasts(tab, `[data-kind=${kind}]`)
  return { marks, bats, levels: marks.map(mark => levels[mark.kind].shift()) }
}

async function checkEveryMark(tab, name, screen) {
  const ordinary = await measure(tab, screen, "ordinary")
  expect(ordinary.marks.length >= 10 && ordinary.bats.length === 8, `${name} has things to measure`)
  for (const theme of themes) {
    const forced = await measure(tab, screen, theme, ordinary.marks)
    const faint = ordinary.marks
      .filter((_, at) => forced.levels[at] < Math.min(legible, 0.9 * ordinary.levels[at]))
      .map(mark => mark.name)
    const where = `${theme}, ${name} at ${screen.size.join(" by ")}`
    expect(faint.length === 0, `${where}: these fade: ${[...new Set(faint)].join(", ")}`)
    expect(`${forced.bats}` === `${ordinary.bats}`, `${where}: a bat is painted over`)
  }
}

await withTab(async tab => {
  for (const theme of themes) {
    await checkFirstDusk(tab, theme)
    await checkEnding(tab, theme)
  }

  for (const [name, screen] of Object.entries({
    "a plea in vain": { save: unfed, size: upright },
    "a debt": { save: owing, size: desktop, pick: "button.tag" },
    "a broken promise": { save: distrusted, size: upright },
    "the ending": { save: ending, size: desktop },
    "a neighbor's threads": { save: ending, size: upright, pick: ".knot:last-of-type" },
    "the web's key": { save: ending, size: sideways, scrollTo: ".web-key" },
  })) {
    await checkEveryMark(tab, name, screen)
  }
})

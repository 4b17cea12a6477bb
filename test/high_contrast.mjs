#!/usr/bin/env node
// With forced colors on, the browser repaints the page in a theme's colors, but not the canvas.
// This measures screenshots, to check that nothing is lost that way.
import { withTab } from "./support/chromium.mjs"
import { contrast } from "./support/picture.mjs"

const themes = ["dark", "light"]
const desktop = [1280, 800]

// This is WCAG's least contrast for a graphic.
const legible = 3

const hunt = { hunt: "pasture" }
const night = (...sharing) => [hunt, ...sharing, { sup: "modest" }]
const season = (nights, pleas) =>
  Array.from({ length: nights }, (_, at) => night(pleas.includes(at + 1) ? "beg" : "settle")).flat()

const firstDusk = { seed: 1000000007, moves: [] }
const ending = { seed: 1000000007, moves: season(18, [1, 2, 7, 12]) }

function expect(isTrue, what) {
  if (isTrue) return
  console.error(`failed: ${what}`)
  process.exitCode = 1
}

function boxes(tab, selector) {
  return tab.run(
    it => [...document.querySelectorAll(it)].map(match => match.getBoundingClientRect().toJSON()),
    selector,
  )
}

// How well each match stands out, which is the most that hiding it changes any of its pixels.
async function contrasts(tab, selector) {
  const setVisibility = value => tab.run(
    (it, to) => document.querySelectorAll(it).forEach(match => (match.style.visibility = to)),
    selector,
    value,
  )
  const [places, shown] = [await boxes(tab, selector), await tab.screenshot()]
  await setVisibility("hidden")
  const hidden = await tab.screenshot()
  await setVisibility("")
  return places.map(box => {
    const behind = hidden.colorsIn(box)
    return Math.max(1, ...shown.colorsIn(box).map((color, at) => contrast(color, behind[at])))
  })
}

async function legibleCount(tab, selector) {
  return (await contrasts(tab, selector)).filter(it => it >= legible).length
}

async function checkFirstDusk(tab, theme) {
  await tab.open(firstDusk, desktop, theme)
  for (const [ground, faces] of [["pasture", "0,0,0,1,1,1"], ["forest", "0,0,0,0,2,4"]]) {
    expect(await legibleCount(tab, `.${ground} .face`) === 6, `${theme}: six ${ground} faces show`)
    const drops = []
    for (let side = 1; side <= 6; side++) {
      drops.push(await legibleCount(tab, `.${ground} :nth-child(${side} of .face) i`))
    }

    expect(`${drops}` === faces, `${theme}: the ${ground} faces read ${faces}, and not ${drops}`)
  }

  // Just inside its left edge, each night shows what's behind its icon.
  const picture = await tab.screenshot()
  const nights = await boxes(tab, ".calendar li")
  const [tonight, ...others] = nights.map(box => picture.middleOf({ ...box, width: 6 }))
  expect(others.every(it => contrast(it, tonight) >= legible), `${theme}: night 1 is marked`)
  expect(await legibleCount(tab, ".tag .hearts svg") === 21, `${theme}: every heart can be read`)
}

async function checkEnding(tab, theme, size) {
  await tab.open(ending, size, "ordinary")
  const [you] = await boxes(tab, ".knot[aria-pressed=true]")
  const fur = (await tab.screenshot()).middleOf(you)

  await tab.open(ending, size, theme)
  const picture = await tab.screenshot()
  expect(`${picture.middleOf(you)}` === `${fur}`, `${theme}: your portrait is as bright as ever`)
  const [star, red, hollow] = (await boxes(tab, ".web-key i")).map(picture.middleOf)
  expect(`${star}` === "255,243,196", `${theme}: the key's star is pale`)
  expect(`${red}` === "240,72,94", `${theme}: the key's red bead is red`)
  expect(contrast(hollow, [21, 16, 41]) < 1.5, `${theme}: the key's hollow bead is dark`)
  expect(await legibleCount(tab, ".web-key i") === 3, `${theme}: the key's three marks show`)
}

await withTab(async tab => {
  for (const theme of themes) {
    await checkFirstDusk(tab, theme)
    await checkEnding(tab, theme, desktop)
    await checkEnding(tab, theme, [390, 800])
  }
})

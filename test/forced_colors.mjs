#!/usr/bin/env node
// The page's pictures are as readable with forced colors as without. A page test can't force them.
import assert from "node:assert/strict"

import { withChromium } from "./support/chromium.mjs"

// This runs in the page. For each box of a screenshot, it gives the contrast between the commonest
// color, which is the ground, and whichever other stands out most.
async function contrasts(screenshot, boxes) {
  const bytes = Uint8Array.from(atob(screenshot), it => it.charCodeAt(0))
  const picture = await createImageBitmap(new Blob([bytes]))
  const context = new OffscreenCanvas(picture.width, picture.height).getContext("2d")
  context.drawImage(picture, 0, 0)
  const linear = it => it <= 10 ? it / 3294.6 : ((it / 255 + 0.055) / 1.055) ** 2.4
  return boxes.map(({ x, y, width, height }) => {
    const { data } = context.getImageData(x, y, width, height)
    const counts = new Map()
    for (let at = 0; at < data.length; at += 4) {
      const [red, green, blue] = [...data.subarray(at, at + 3)].map(linear)
      const light = 0.2126 * red + 0.7152 * green + 0.0722 * blue + 0.05
      counts.set(light, (counts.get(light) ?? 0) + 1)
    }

    const [ground] = [...counts].reduce((most, it) => it[1] > most[1] ? it : most)
    return Math.max(...[...counts.keys()].map(it => Math.max(it / ground, ground / it)))
  })
}

// The parts to compare, by name: each patch of the chart, and whatever else is drawn, not written.
async function parts(tab) {
  const [chart] = await tab.boxes("#chart")
  const found = []
  for (let lane = -1; lane < 8; lane++) {
    const [top, height] = lane < 0 ? [0, 26] : [26 + 40 * lane, 40]
    for (let left = 0; left + 72 <= chart.width; left += 72) {
      const patch = { x: chart.x + left, y: chart.y + top, width: 72, height }
      found.push([`the chart at ${left}, ${top}`, patch])
    }
  }

  for (const selector of [".seats li button", "svg:not(:disabled *)"]) {
    const boxes = (await tab.boxes(selector)).filter(it => it.width > 0)
    found.push(...boxes.map((box, i) => [`${selector} number ${i + 1}`, box]))
  }

  return found
}

// Returns the contrast of each part on each screen. `theme` is null for the page's own colors.
async function measure(open, theme) {
  const features = [
    { name: "forced-colors", value: theme ? "active" : "none" },
    { name: "prefers-color-scheme", value: theme ?? "dark" },
    { name: "prefers-reduced-motion", value: "reduce" },
  ]
  const tab = await open({
    "Emulation.setDeviceMetricsOverride":
      { width: 1280, height: 830, deviceScaleFactor: 1, mobile: false },
    "Emulation.setEmulatedMedia": { features },
  })

  const found = new Map()
  for (const button of ["The Final", "Start the race"]) await tab.click(button)
  for (const button of ["Skip to the finish", "Close-up", "Change the lineup"]) {
    await tab.click(button)
    const { data } = await tab.send("Page.captureScreenshot")
    const named = await parts(tab)
    const figures = await tab.run(contrasts, data, named.map(it => it[1]))
    named.forEach(([name], i) => found.set(`${name} after "${button}"`, figures[i]))
  }

  await tab.close()
  return found
}

await withChromium(async open => {
  const usual = await measure(open, null)
  const faults = []
  for (const theme of ["light", "dark"]) {
    const forced = await measure(open, theme)
    for (const [part, contrast] of usual) {
      // More than 7 to 1 is more than anyone needs.
      const left = forced.get(part) ?? 1
      if (left < Math.min(contrast, 7) - 0.05) {
        faults.push(`${theme}: ${part} has ${left.toFixed(1)}, not ${contrast.toFixed(1)}`)
      }
    }
  }

  assert.ok(faults.length === 0, `${faults.length} parts lost contrast:\n${faults.join("\n")}`)
})

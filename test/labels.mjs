#!/usr/bin/env node
// The watch, the names and the flags are all in view and clear of each other. This measures the
// words as they're really drawn, which a page test can't.
import assert from "node:assert/strict"

import { withChromium } from "./support/chromium.mjs"

// This runs in the page, and returns what's wrong at each of those times.
async function findFaults(times) {
  const holds = (a, b) =>
    a.left <= b.left && b.right <= a.right && a.top <= b.top && b.bottom <= a.bottom
  const overlap = (a, b) =>
    a.left < b.right && b.left < a.right && a.top < b.bottom && b.top < a.bottom

  const river = document.querySelector("#river")
  const context = river.getContext("2d")
  let drawn = new Map()
  context.fillText = (text, x, y, widest = Infinity) => {
    const size = context.measureText(text)
    const half = Math.min(size.width, widest) / 2
    const { left, top } = river.getBoundingClientRect()
    const corners = [-half, half].flatMap(along =>
      [-size.actualBoundingBoxAscent, size.actualBoundingBoxDescent].map(down =>
        context.getTransform().transformPoint({ x: x + along, y: y + down })))
    const [xs, ys] = [corners.map(it => left + it.x), corners.map(it => top + it.y)]
    drawn.set(text.split(" ")[0], {
      left: Math.min(...xs), right: Math.max(...xs), top: Math.min(...ys), bottom: Math.max(...ys),
    })
  }

  const faults = []
  for (const time of times) {
    const slider = document.querySelector(".scrubber")
    slider.value = time
    slider.dispatchEvent(new Event("input", { bubbles: true }))
    drawn = new Map()
    while (drawn.size === 0) await new Promise(requestAnimationFrame)

    const frame = river.getBoundingClientRect()
    const watch = document.querySelector(".readout").getBoundingClientRect()
    const labels = [...drawn, ["the watch", watch]]
    if (labels.length !== 8 + 3 + 1) faults.push(`${labels.length} labels at ${time} ms`)
    for (const [i, [name, box]] of labels.entries()) {
      if (!holds(frame, box)) faults.push(`${name} is cut off at ${time} ms`)
      for (const [other, it] of labels.slice(0, i)) {
        if (overlap(box, it)) faults.push(`${name} covers ${other} at ${time} ms`)
      }
    }
  }

  return faults
}

const inOrder = [0, 1, 2, 3, 4, 5, 6, 7]

// These are the ends of each layout, and of the room for the flags beside the watch.
const everyWindow = [
  [320, 600], [390, 800], [499, 800], [500, 800], [547, 800], [548, 800], [600, 800], [999, 800],
  [1000, 600], [1179, 1000], [1180, 600], [1180, 850], [1500, 1000],
]
const everyStroke = Array.from({ length: 14 }, (_, stroke) => 2000 + 1700 * stroke)

// Each race has a heat, a rig, the seats, the windows to try, and the times to wind it to.
const races = [
  ["final", "standard", inOrder, [[768, 1024], [1179, 800], [667, 375]], [10_000]],
  ["lopsided", "standard", [1, 0, 3, 2, 5, 4, 7, 6], [[560, 800]], [30_000]],

  // These drift far to port and to starboard, and the last has long names side by side.
  ["lopsided", "standard", [1, 0, 3, 2, 5, 4, 7, 6], everyWindow, everyStroke],
  ["lopsided", "standard", inOrder, everyWindow, everyStroke],
  ["final", "battleship", inOrder, everyWindow, everyStroke],
]

await withChromium(async open => {
  const faults = []
  for (const [heat, rig, rowers, windows, times] of races) {
    const lineup = { rowers, watched: [null, 0, 1, 2, 3, 4, 5, 6], rig }
    const logbook = JSON.stringify({ open_heat: heat, latest: [[heat, lineup]] })
    const tab = await open({
      "Page.enable": {},
      "Page.addScriptToEvaluateOnNewDocument": { source: `localStorage.logbook = '${logbook}'` },
    })
    await tab.click("Start the race")
    for (const [width, height] of windows) {
      const screen = { width, height, deviceScaleFactor: 1, mobile: false }
      await tab.send("Emulation.setDeviceMetricsOverride", screen)
      const found = await tab.run(findFaults, times)
      faults.push(...found.slice(0, 2).map(it => `${heat}, ${width} by ${height}: ${it}`))
    }

    await tab.close()
  }

  assert.ok(faults.length === 0, faults.join("\n"))
})

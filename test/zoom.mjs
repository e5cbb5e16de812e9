#!/usr/bin/env node
// Two fingers zoom the page, however briskly they spread. A page test can't see a zoom.
import assert from "node:assert/strict"

import { withChromium } from "./support/chromium.mjs"

const phone = {
  "Emulation.setDeviceMetricsOverride":
    { width: 390, height: 800, deviceScaleFactor: 1, mobile: true },
  "Emulation.setTouchEmulationEnabled": { enabled: true, maxTouchPoints: 2 },
}

// Where the fingers land on Jun and Milo, and which way is away from each other.
const places = {
  async boat(tab) {
    const [{ x, y, width, height }] = await tab.boxes("#river")
    const at = seat => [x + width / 2 + (seat - 3.4) * 1.55 * width / 18.5, y + height / 2]
    return [[...at(2), -1, 0], [...at(5), 1, 0]]
  },
  async handles(tab) {
    await tab.run(() => document.querySelector(".seats").scrollIntoView({ block: "center" }))
    const boxes = await tab.boxes(".seats li button")
    const at = seat => [boxes[seat].x + 12, boxes[seat].y + 12]
    return [[...at(2), 0, -1], [...at(5), 0, 1]]
  },
}

await withChromium(async open => {
  for (const [place, find] of Object.entries(places)) {
    // The first finger moves by `headStart` pixels before the second lands.
    for (const [step, headStart] of [[2, 0], [6, 0], [20, 0], [6, 24]]) {
      const tab = await open(phone)
      await tab.click("The Daydreamer")
      const fingers = await find(tab)
      const touch = async (type, ...distances) => {
        const touchPoints = distances.map((distance, id) => {
          const [x, y, right, down] = fingers[id]
          return { id, x: x + right * distance, y: y + down * distance }
        })
        await tab.send("Input.dispatchTouchEvent", { type, touchPoints })
        await tab.frames(1)
      }

      await touch("touchStart", 0)
      for (let far = step; far <= headStart; far += step) await touch("touchMove", far)
      await touch("touchStart", headStart, 0)
      for (let far = step; far <= 60; far += step) await touch("touchMove", headStart + far, far)
      await touch("touchEnd")
      await tab.frames(5)

      const title = `on the ${place}, in steps of ${step}, after ${headStart}`
      const names = await tab.run(() =>
        [...document.querySelectorAll(".who b")].map(it => it.textContent).join(" "))
      assert.equal(names, "Ines Otto Jun Kofi Lena Milo Noor Pia", `seats changed ${title}`)
      assert.ok(await tab.run(() => visualViewport.scale) > 1.2, `no zoom ${title}`)
      await tab.close()
    }
  }
})

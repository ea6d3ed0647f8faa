#!/usr/bin/env node
// Presses that land on a point of the screen, whatever has moved there.
import assert from "node:assert/strict"
import { test } from "./support/chromium.mjs"

function set_clock_to_9_january() {
  const [now, shift] = [Date.now, Date.parse("2027-01-09T12:00") - Date.now()]
  Date.now = () => now() + shift
}

const middle_of = (tab, label) =>
  tab.run(label => {
    const box = document.querySelector(`[aria-label="${label}"]`).getBoundingClientRect()
    return { x: box.x + box.width / 2, y: box.y + box.height / 2 }
  }, label)

async function tap(tab, point) {
  await tab.send("Input.dispatchTouchEvent", { type: "touchStart", touchPoints: [point] })
  await tab.send("Input.dispatchTouchEvent", { type: "touchEnd", touchPoints: [] })
}

const days = [
  "Today",
  ...[8, 7, 6, 5, 4, 3, 2, 1].map(day => `Jan ${day}, 2027`),
  ...[31, 30, 29, 28].map(day => `Dec ${day}, 2026`),
]

for (const width of [320, 360, 390, 412, 768, 800, 1280]) {
  await test(`twelve taps in one place go back twelve days, and forward again, at ${width}`, async browser => {
    const tab = await browser.open("2027-01-09", "hop", set_clock_to_9_january)
    await tab.send("Emulation.setDeviceMetricsOverride", { width, height: 844, deviceScaleFactor: 1, mobile: true })
    await tab.expect(".day", ["Today"])
    for (const [arrow, shown] of [["The day before", days], ["The day after", days.toReversed()]]) {
      const point = await middle_of(tab, arrow)
      for (const day of shown.slice(1)) {
        await tap(tab, point)
        await tab.expect(".day", [day])
        assert.equal(await tab.run(() => document.documentElement.scrollWidth), width)
      }
    }
  })
}

#!/usr/bin/env node
// The arrows beside the date stay put. These taps land on a point, whatever has moved there.
import assert from "node:assert/strict"
import { clock_at, sleep, test } from "./support/chromium.mjs"

const middle_of = (tab, label) =>
  tab.run(label => {
    const box = document.querySelector(`[aria-label="${label}"]`).getBoundingClientRect()
    return { x: box.x + box.width / 2, y: box.y + box.height / 2 }
  }, label)

async function tap(tab, point) {
  await tab.send("Input.dispatchTouchEvent", { type: "touchStart", touchPoints: [point] })
  await tab.send("Input.dispatchTouchEvent", { type: "touchEnd", touchPoints: [] })
}

const days = [
  "Today",
  ...[8, 7, 6, 5, 4, 3, 2, 1].map(day => `Jan ${day}, 2027`),
  ...[31, 30, 29, 28].map(day => `Dec ${day}, 2026`),
]

for (const width of [320, 360, 390, 412, 768, 800, 1280]) {
  await test(`twelve taps in one place go back twelve days, and forward again, at ${width}`, async browser => {
    const tab = await browser.open("2027-01-09", "hop", clock_at("2027-01-09T12:00"))
    await tab.resize(width, 844, { mobile: true })
    await tab.expect(".day", ["Today"])
    for (const [arrow, shown] of [["The day before", days], ["The day after", days.toReversed()]]) {
      const point = await middle_of(tab, arrow)
      for (const day of shown.slice(1)) {
        await tap(tab, point)
        await tab.expect(".day", [day])
        assert.equal(await tab.run(() => document.documentElement.scrollWidth), width)
      }
    }
  })
}

const widths = [320, 340, 360, 375, 390, 412, 600, 768, 864, 865, 900, 960, 1024, 1280]

// At these heights, some days need a scroll bar and others do not.
const windows = widths.flatMap(width => [800, 1200].map(height => [width, height]))

// A day changes the date's text, the courses' stars, and whether the page needs a scroll bar.
await test("in a window of any width, the arrows are where they are today, whichever day is shown", async browser => {
  const tab = await browser.open("2027-03-01", "hop", clock_at("2027-03-02T12:00"), () => {
    const finished = { route: ["rule", "able", "beg", "rude"], best_stars: 3 }
    const starred = { best_stars: 2 }
    const attempts = { "2027-03-01 hop": finished, "2027-03-01 vault": starred, "2027-03-01 moonshot": starred }
    localStorage.progress = JSON.stringify({ attempts })
  })

  const today = new Map()
  for (const day of ["2027-03-02", "2027-03-01", "2026-07-01", "2026-05-28", "2000-11-30"]) {
    tab.address = tab.address.replace(/day=[^&]*/, `day=${day}`)
    await tab.load()
    while (!(await tab.run(() => document.querySelector(".logbook") !== null))) await sleep(25)
    for (const [width, height] of windows) {
      await tab.resize(width, height)
      const size = `${width} by ${height}`
      const arrows = [await middle_of(tab, "The day before"), await middle_of(tab, "The day after")]
      if (!today.has(size)) today.set(size, arrows)
      assert.deepEqual({ day, size, arrows }, { day, size, arrows: today.get(size) })
      const overflows = () => [...document.querySelectorAll("html, .day")].some(it => it.scrollWidth > it.clientWidth)
      assert.ok(!(await tab.run(overflows)), `something doesn't fit on ${day} at ${size}`)
    }
  }
})

#!/usr/bin/env node
// The lookout's search runs in a worker, which a page test doesn't have.
import { sleep, test } from "./support/chromium.mjs"

const report = ".lookout [role=status] p"
const on_bull = ["Home is in reach, but par isn't.", "76 words get home, and none is within par."]

await test("the hardest search ends, and one that's overtaken doesn't report", async browser => {
  const tab = await browser.open("2027-01-06", "moonshot")
  await tab.leap_to("sore", "rose")
  await tab.press("Undo")
  await tab.expect_trip(["shore", "sore"])
  await sleep(2000)
  await tab.expect(".headline", ["Par is in reach."])
  await tab.leap_to("rose")
  await tab.expect(".headline", ["The lookout can't tell from here."])
  await tab.expect(".lookout button", [])
})

await test("a whole trip, a hint and Back to par don't wait for a search that never ends", async browser => {
  const tab = await browser.open("2027-03-01", "hop", () => {
    // The first job is the empty one, and the worker never gets any other.
    const post = Worker.prototype.postMessage
    let empty
    Worker.prototype.postMessage = function (job, ...rest) {
      empty ??= JSON.stringify(job)
      if (JSON.stringify(job) === empty) post.call(this, job, ...rest)
    }
  })
  await tab.leap_to("rule", "bull", "mud")
  await tab.press("Undo")
  await tab.expect_trip(["rude", "rule", "bull"])
  await tab.press("Hint")
  await tab.expect(".hint", ["Try a word of 3 letters that begins with B."])

  // The page doesn't pause to do the work of a worker that has loaded.
  await sleep(4000)
  await tab.expect(report, ["The lookout is looking…"])
  await tab.leap_to("bag", "")
  await tab.expect(".homecoming h2", ["Home again!"])
  await tab.press("Back to par")
  await tab.expect_trip(["rude", "rule"])
})

await test("it reports even if its worker can't be loaded", async browser => {
  const tab = await browser.open("2027-03-01", "hop", () => {
    window.Worker = class extends Worker {
      constructor(_, options) {
        super("/missing.js", options)
      }
    }
  })
  await tab.leap_to("rule", "bull")
  await tab.expect(report, on_bull)
})

await test("a double press of Back to par can be undone, and both outlast a crash", async browser => {
  let tab = await browser.open("2027-03-01", "hop")
  await tab.leap_to("rule", "bull")
  for (const [buttons, trip] of [
    [["Undo"], ["rude", "rule", "bull"]],
    [[], ["rude", "rule"]],
  ]) {
    await tab.expect(report, on_bull)
    await tab.press(["Back to par", "Back to par"])
    await tab.expect_trip(["rude", "rule"])
    await tab.press(buttons)
    await sleep(2000)
    await browser.kill()
    tab = await browser.open("2027-03-01", "hop")
    await tab.expect_trip(trip)
  }
})

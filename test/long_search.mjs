#!/usr/bin/env node
// A long search in the lookout's worker, which a page test doesn't have, holds nothing up.
import { sleep, test } from "./support/chromium.mjs"

await test("the hardest search ends, and one that's overtaken doesn't report", async browser => {
  const tab = await browser.open("2027-01-06", "moonshot")
  await tab.leap_to("sore", "rose")
  await tab.press("Undo")
  await tab.expect_trip(["shore", "sore"])
  await sleep(2000)
  await tab.expect(".headline", ["Par is in reach."])
  await tab.leap_to("rose")
  await tab.expect(".headline", ["The lookout can't tell from here."])
  await tab.expect(".lookout button", [])
})

await test("a whole trip, a hint and Back to par don't wait for a search that never ends", async browser => {
  const tab = await browser.open("2027-03-01", "hop", () => {
    // The first job is the empty one, and the worker never gets any other.
    const post = Worker.prototype.postMessage
    let empty
    Worker.prototype.postMessage = function (job, ...rest) {
      empty ??= JSON.stringify(job)
      if (JSON.stringify(job) === empty) post.call(this, job, ...rest)
    }
  })
  await tab.leap_to("rule", "bull", "mud")
  await tab.press("Undo")
  await tab.expect_trip(["rude", "rule", "bull"])
  await tab.press("Hint")
  await tab.expect(".hint", ["Try a word of 3 letters that begins with B."])

  // The page doesn't pause to do the work of a worker that has loaded.
  await sleep(4000)
  await tab.expect(".lookout [role=status] p", ["The lookout is looking…"])
  await tab.leap_to("bag", "")
  await tab.expect(".homecoming h2", ["Home again!"])
  await tab.press("Back to par")
  await tab.expect_trip(["rude", "rule"])
})

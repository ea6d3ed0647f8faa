#!/usr/bin/env node
// The lookout on a poor connection, where its worker's script fails, comes late or never comes.
import assert from "node:assert/strict"
import { hold_worker, sleep, test } from "./support/chromium.mjs"

const report = ".lookout [role=status] p"

await test("it reports even if its worker can't be loaded", async browser => {
  const tab = await browser.open("2027-03-01", "hop", () => {
    window.Worker = class extends Worker {
      constructor(_, options) {
        super("/missing.js", options)
      }
    }
  })
  await tab.leap_to("rule", "bull")
  await tab.expect(report, ["Home is in reach, but par isn't.", "76 words get home, and none is within par."])
})

await test("it reports within five seconds of a landing while its worker's download is stalled", async browser => {
  const release = hold_worker()
  const tab = await browser.open("2027-03-01", "moonshot")
  await tab.leap_to("sound", "son", "mind", "model")
  await tab.expect("form button:not([aria-disabled=true])", ["Leap"])
  const landed = Date.now()
  await tab.expect(report, ["Dead end! There's no way home.", "No word gets home."])
  assert.ok(Date.now() - landed < 5000)
  await tab.press("Back to par")
  await tab.expect_trip(["mound", "sound", "son"])
  release()
  await tab.expect(".headline", ["Par is in reach."])
  await sleep(4000)
  await tab.expect(".headline", ["Par is in reach."])
})

await test("a late worker goes on loading while the page stands in for it", async browser => {
  hold_worker()
  const tab = await browser.open("2027-03-01", "hop", () => {
    Worker.prototype.terminate = () => (window.was_stopped = true)
  })
  await tab.expect(".headline", ["Par is in reach."])
  await sleep(500)
  assert.equal(await tab.run(() => window.was_stopped), undefined)
})

// The Hop's reports, by the latest leap.
const truths = {
  "": "Par is in reach.",
  "RUDE → RULE": "Par is in reach.",
  "RULE → BULL": "Home is in reach, but par isn't.",
  "BULL → MUD": "Dead end! There's no way home.",
}

function record_reports() {
  window.reports = new Set()
  new MutationObserver(() => {
    const [leap, headline] = [".made b", ".headline"].map(it => [...document.querySelectorAll(it)].at(-1))
    if (headline) reports.add(JSON.stringify([leap?.textContent ?? "", headline.textContent]))
  }).observe(document, { subtree: true, childList: true, characterData: true })
}

for (const seconds of [2.5, 4.5, 8, 120]) {
  await test(`each report comes in time, and is true, if the worker comes after ${seconds} s`, async browser => {
    const release = hold_worker()
    const tab = await browser.open("2027-03-01", "hop", record_reports)
    setTimeout(release, seconds * 1000).unref()
    const expect_report = async leap => {
      const asked = Date.now()
      await tab.expect(".headline", [truths[leap]])
      assert.ok(Date.now() - asked < 5000, `the report after ${leap} was late`)
    }

    await tab.leap_to("rule", "bull")
    await expect_report("RULE → BULL")
    await tab.leap_to("mud")
    await expect_report("BULL → MUD")
    await tab.press(["Undo", "Undo"])
    await expect_report("RUDE → RULE")
    for (const [leap, headline] of (await tab.run(() => [...reports])).map(it => JSON.parse(it))) {
      if (headline !== "The lookout is looking…") assert.equal(headline, truths[leap])
    }
  })
}

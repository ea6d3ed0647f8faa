#!/usr/bin/env node
// What's two seconds old is still there after the browser has been killed.
import { sleep, test } from "./support/chromium.mjs"

await test("a finished trip and its stars outlast a crash", async browser => {
  let tab = await browser.open("2027-03-01", "hop")
  await tab.leap_to("rule", "able")

  // Chromium writes local storage to disk five seconds after its first change, and then seldom.
  await sleep(5000)
  await tab.leap_to("beg", "")
  await sleep(2000)
  await browser.kill()

  tab = await browser.open("2027-03-01", "hop")
  await tab.expect_trip(["rude", "rule", "able", "beg", "rude"])
  await tab.expect(".awards .earned", [
    "4 leaps, each higher than the last", "7 letters spent, and par is 7", "Without a hint",
  ])
  await tab.expect(".stars", ["★★★"])
})

#!/usr/bin/env node
// What a page test can't do to a link, such as opening it in two tabs at the same moment.
import assert from "node:assert/strict"
import { sleep, test } from "./support/chromium.mjs"

const notice = ".link-notice p"

await test("presses of Use the link that pile up in a tab that's behind replace no leaps", async browser => {
  const [busy, other] = [await browser.open("2027-03-01", "hop"), await browser.open("2027-03-01", "hop")]
  await other.leap_to("crude")
  await busy.open_link("rule-able")
  await busy.expect_trip(["rude", "crude"])
  await other.type("ride")
  await Promise.all([busy.press(["Use the link", "Use the link"], Date.now() + 2000), other.press("Leap")])
  await sleep(500)
  await busy.expect(".offer button", ["Use the link", "Keep my trip"])
  await busy.load()
  await busy.expect_trip(["rude", "crude", "ride"])
})

await test("a link that's opened in two tabs at the same moment is used in both, without asking", async browser => {
  const tabs = [await browser.open("2027-03-01", "hop"), await browser.open("2027-03-01", "hop")]
  for (const gap of [0, 0, 0, 2, 5, 10, 15, 25]) {
    await Promise.all(tabs.map((tab, i) => sleep(i * gap).then(() => tab.open_link("rule-able"))))
    for (const tab of tabs) {
      await tab.expect(notice, ["These 2 leaps came from a link."])
      await tab.expect_trip(["rude", "rule", "able"])
      await tab.expect("[data-kind=info]", [])
      assert.equal(await tab.run(() => location.search), "?course=hop&day=2027-03-01")
    }

    await tabs[0].press("Start over")
    for (const tab of tabs) await tab.expect_trip(["rude"])
  }
})

await test("a link as long as Chromium allows is turned down", async browser => {
  const tab = await browser.open("2027-03-01", "hop")
  for (const words of ["-".repeat(2_000_000), "rule-".repeat(400_000), "A".repeat(2_000_000)]) {
    // A server won't take an address this long, so it's given to the page as it starts.
    const source = `history.replaceState(null, "", "?day=2027-03-01&words=${words}")`
    const { identifier } = await tab.send("Page.addScriptToEvaluateOnNewDocument", { source })
    await tab.load()
    await tab.expect(notice, ["The link's words couldn't be used."])
    await tab.expect_trip(["rude"])
    assert.equal(await tab.run(() => location.search), "?course=hop&day=2027-03-01")
    await tab.send("Page.removeScriptToEvaluateOnNewDocument", { identifier })
  }
})

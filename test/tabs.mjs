#!/usr/bin/env node
// Tabs that really run at the same time, which a page test's never do.
import { sleep, test } from "./support/chromium.mjs"

await test("two tabs that leap at the same instant each get both leaps", async browser => {
  const tabs = [await browser.open("2027-03-01", "hop"), await browser.open("2027-03-01", "vault")]
  await tabs[0].type("rule")
  await tabs[1].type("rust")
  const at = Date.now() + 500
  await Promise.all(tabs.map(tab => tab.press("Leap", at)))
  await sleep(2000)

  for (const tab of tabs) {
    await tab.load()
    await tab.press("Hop")
    await tab.expect_trip(["rude", "rule"])
    await tab.press("Vault")
    await tab.expect_trip(["crust", "rust"])
  }
})

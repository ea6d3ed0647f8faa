#!/usr/bin/env node
// What a page test can't do to a link, such as having the browser refuse to copy it.
import { test } from "./support/chromium.mjs"

await test("the page says if the browser wouldn't copy the link", async browser => {
  const tab = await browser.open("2027-03-01", "hop", () => {
    navigator.clipboard.writeText = () => Promise.reject(new DOMException("denied", "NotAllowedError"))
  })
  await tab.leap_to("rule")
  await tab.press("Copy link")
  await tab.expect("[data-kind=error]", ["This browser wouldn't copy the link.×"])
  await tab.expect_trip(["rude", "rule"])
})

#!/usr/bin/env node
// A browser that refuses the clipboard, which a page test's never does.
import { clock_at, test } from "./support/chromium.mjs"

function refuse_clipboard() {
  navigator.clipboard.writeText = () => Promise.reject(new DOMException("denied", "NotAllowedError"))
}

await test("the page says if the browser wouldn't copy the link", async browser => {
  const tab = await browser.open("2027-03-01", "hop", refuse_clipboard)
  await tab.leap_to("rule")
  await tab.press("Copy link")
  await tab.expect("[data-kind=error]", ["This browser wouldn't copy the link.×"])
  await tab.expect_trip(["rude", "rule"])
})

await test("the page says if the browser wouldn't copy the result", async browser => {
  const tab = await browser.open("2027-03-01", "hop", clock_at("2027-03-01T12:00"), refuse_clipboard)
  await tab.leap_to("ride", "raid", "bird", "")
  await tab.expect(".homecoming h2", ["Home again!"])
  await tab.press("Copy result")
  await tab.expect("[data-kind=error]", ["This browser wouldn't copy it.×"])
})

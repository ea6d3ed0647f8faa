#!/usr/bin/env node
// What the page says when storage is slow or blocked, and that the game goes on.
import assert from "node:assert/strict"
import { hold_disk, sleep, test } from "./support/chromium.mjs"

const waiting = "The game is waiting for the browser's storage. A reload may help."

await test("the page says that it's waiting for storage, and carries on once that answers", async browser => {
  const [first, tab] = [await browser.open("2027-03-01", "vault"), await browser.open("2027-03-01", "hop")]
  await tab.leap_to("rule", "able")
  const release = await hold_disk(first)
  await tab.load()
  const loaded = Date.now()
  await tab.expect(".stalled", [])
  await tab.expect(".stalled[role=alert]", [waiting])
  await sleep(loaded + 10_000 - Date.now())
  await release()
  await tab.expect_trip(["rude", "rule", "able"])
  await tab.expect(".stalled", [])
})

// Notes how long after `window.asked_at` the notice first shows.
function time_the_notice() {
  window.asked_at = 0
  new MutationObserver(() => {
    if (document.querySelector(".stalled")) window.notice_after ??= performance.now() - asked_at
  }).observe(document, { subtree: true, childList: true })
}

const press = label => async tab => {
  await tab.run(() => (scrollTo(0, 9999), (asked_at = performance.now())))
  await tab.press(label)
}

// Each has a puzzle of its own, which it sets up by opening links, so they can all wait at once.
const waits = [
  { puzzle: "2027-03-01 hop", links: ["rule-able-beg"], start: press("Leap home"), trip: "rude rule able beg rude" },
  { puzzle: "2027-03-01 vault", links: ["rust-guest"], start: press("Undo"), trip: "crust rust" },
  { puzzle: "2027-03-01 moonshot", links: ["sound-son-mind"], start: press("Start over"), trip: "mound" },
  { puzzle: "2027-02-28 hop", links: ["same"], start: press("Hint"), trip: "name same" },
  { puzzle: "2027-02-28 moonshot", links: ["couch-mouth", "couch"], start: press("Use the link"), trip: "touch couch" },
  { puzzle: "2027-01-06 moonshot", links: [], start: tab => tab.open_link("sore"), trip: "shore sore" },
  { puzzle: "2027-01-12 hop", links: ["clam"], start: tab => tab.load(), trip: "clay clam" },
]

await test("whatever waits three seconds for storage says so, in view, and is then done", async browser => {
  const idle = await browser.open("2027-03-02", "hop", time_the_notice)
  const tabs = []
  for (const { puzzle, links } of waits) {
    const tab = await browser.open(...puzzle.split(" "), time_the_notice)
    await tab.resize(360, 640, { mobile: true })
    for (const words of links) {
      await tab.open_link(words)
      await tab.expect(".actions button:first-child:enabled", ["Undo"])
    }

    await tab.expect(".stalled", [])
    tabs.push(tab)
  }

  const release = await hold_disk(idle)
  for (const [i, tab] of tabs.entries()) await waits[i].start(tab)
  for (const tab of tabs) {
    await tab.expect(".stalled[role=alert]", [waiting])
    const [after, box] = await tab.run(() => [notice_after, document.querySelector(".stalled").getBoundingClientRect().toJSON()])
    assert.ok(after > 2900, `the notice came after ${after} ms`)
    assert.ok(box.top >= 0 && box.bottom <= 640, "the notice is out of view")
  }

  await release()
  for (const [i, tab] of tabs.entries()) {
    await tab.expect(".stalled", [])
    await tab.expect_trip(waits[i].trip.split(" "))
    await tab.load()
    await tab.expect_trip(waits[i].trip.split(" "))
  }

  await tabs[0].expect(".stars", ["★★★"])
  await tabs[3].leap_to("case", "sea", "")
  await tabs[3].expect(".awards li:not(.earned)", ["With a hint"])
  assert.equal(await idle.run(() => window.notice_after), undefined)
})

await test("a browser that blocks all storage still plays, and says that it can't save", async browser => {
  const tab = await browser.open("2027-03-01", "hop", () => {
    const refuse = () => { throw new DOMException("blocked", "SecurityError") }
    for (const name of ["localStorage", "sessionStorage", "indexedDB"]) Object.defineProperty(window, name, { get: refuse })
  })
  await tab.leap_to("rule", "able")
  await tab.expect_trip(["rude", "rule", "able"])
  await tab.expect(".unsaved", [
    "The game can't save in this browser. You can still play, but new leaps will be lost when you leave.",
  ])
})

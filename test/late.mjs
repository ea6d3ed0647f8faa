#!/usr/bin/env node
// Storage that answers late, whatever it was asked.
import assert from "node:assert/strict"
import { hold_disk, sleep, test } from "./support/chromium.mjs"

const waiting = "The game is waiting for the browser's storage. A reload may help."

// Notes how long after `window.asked_at` the notice first shows.
function time_the_notice() {
  window.asked_at = 0
  new MutationObserver(() => {
    if (document.querySelector(".stalled")) window.notice_after ??= performance.now() - asked_at
  }).observe(document, { subtree: true, childList: true })
}

const press = label => async tab => {
  await tab.run(() => (scrollTo(0, 9999), (asked_at = performance.now())))
  await tab.press(label)
}

// Each has a puzzle of its own, which it sets up by opening links, so they can all wait at once.
const waits = [
  { puzzle: "2027-03-01 hop", links: ["rule-able-beg"], start: press("Leap home"), trip: "rude rule able beg rude" },
  { puzzle: "2027-03-01 vault", links: ["rust-guest"], start: press("Undo"), trip: "crust rust" },
  { puzzle: "2027-03-01 moonshot", links: ["sound-son-mind"], start: press("Start over"), trip: "mound" },
  { puzzle: "2027-02-28 hop", links: ["same"], start: press("Hint"), trip: "name same" },
  { puzzle: "2027-02-28 moonshot", links: ["couch-mouth", "couch"], start: press("Use the link"), trip: "touch couch" },
  { puzzle: "2027-01-06 moonshot", links: [], start: tab => tab.open_link("sore"), trip: "shore sore" },
  { puzzle: "2027-01-12 hop", links: ["clam"], start: tab => tab.load(), trip: "clay clam" },
]

await test("whatever waits three seconds for storage says so, in view, and is then done", async browser => {
  const idle = await browser.open("2027-03-02", "hop", time_the_notice)
  const tabs = []
  for (const { puzzle, links } of waits) {
    const tab = await browser.open(...puzzle.split(" "), time_the_notice)
    await tab.resize(360, 640, { mobile: true })
    for (const words of links) {
      await tab.open_link(words)
      await tab.expect(".actions button:first-child:enabled", ["Undo"])
    }

    await tab.expect(".stalled", [])
    tabs.push(tab)
  }

  const release = await hold_disk(idle)
  for (const [i, tab] of tabs.entries()) await waits[i].start(tab)
  for (const tab of tabs) {
    await tab.expect(".stalled[role=alert]", [waiting])
    const [after, box] = await tab.run(() => [notice_after, document.querySelector(".stalled").getBoundingClientRect().toJSON()])
    assert.ok(after > 2900, `the notice came after ${after} ms`)
    assert.ok(box.top >= 0 && box.bottom <= 640, "the notice is out of view")
  }

  await release()
  for (const [i, tab] of tabs.entries()) {
    await tab.expect(".stalled", [])
    await tab.expect_trip(waits[i].trip.split(" "))
    await tab.load()
    await tab.expect_trip(waits[i].trip.split(" "))
  }

  await tabs[0].expect(".stars", ["★★★"])
  await tabs[3].leap_to("case", "sea", "")
  await tabs[3].expect(".awards li:not(.earned)", ["With a hint"])
  assert.equal(await idle.run(() => window.notice_after), undefined)
})

// While `window.answer` is pending, a file is read at once, but its text only comes after that.
function delay_answers() {
  for (const name of ["text", "arrayBuffer"]) {
    const read = Blob.prototype[name]
    Blob.prototype[name] = async function () {
      const contents = await read.call(this)
      await window.answer
      return contents
    }
  }
}

async function while_answer_is_late(tab, button, meanwhile) {
  await tab.run(() => void (window.answer = new Promise(resolve => (window.release = resolve))))
  await tab.press(button)
  await sleep(300)
  await meanwhile()
  await sleep(700)
  await tab.run(() => release())
  await sleep(500)
}

await test("no move whose read is answered late saves over a leap that was made meanwhile", async browser => {
  const [late, other] = [await browser.open("2027-03-01", "hop", delay_answers), await browser.open("2027-03-01", "hop")]
  await other.leap_to("rule")
  for (const button of ["Undo", "Leap", "Hint", "Start over", "Use the link"]) {
    if (button === "Use the link") await late.open_link("ride")
    await late.expect_trip(["rude", "rule"])
    await late.type("bull")
    await other.type("able")
    await while_answer_is_late(late, button, () => other.leap_to("able"))
    await other.load()
    for (const tab of [late, other]) await tab.expect_trip(["rude", "rule", "able"])
    await other.press("Undo")
  }
})

await test("nor does it save over a hint that was taken meanwhile", async browser => {
  const [late, other] = [await browser.open("2027-03-01", "hop", delay_answers), await browser.open("2027-03-01", "hop")]
  await other.leap_to("rule", "able")
  await late.expect_trip(["rude", "rule", "able"])
  await late.type("beg")
  await while_answer_is_late(late, "Leap", () => other.press("Hint"))
  await other.load()
  await other.expect_trip(["rude", "rule", "able", "beg"])
  await other.leap_to("")
  await other.expect(".awards li:not(.earned)", ["With a hint"])
})

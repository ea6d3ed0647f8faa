#!/usr/bin/env node
// A tab whose read is answered late doesn't save over what another tab did meanwhile.
import { sleep, test } from "./support/chromium.mjs"

// While `window.answer` is pending, a file is read at once, but its text only comes after that.
function delay_answers() {
  for (const name of ["text", "arrayBuffer"]) {
    const read = Blob.prototype[name]
    Blob.prototype[name] = async function () {
      const contents = await read.call(this)
      await window.answer
      return contents
    }
  }
}

async function while_answer_is_late(tab, button, meanwhile) {
  await tab.run(() => void (window.answer = new Promise(resolve => (window.release = resolve))))
  await tab.press(button)
  await sleep(300)
  await meanwhile()
  await sleep(700)
  await tab.run(() => release())
  await sleep(500)
}

await test("no move whose read is answered late saves over a leap that was made meanwhile", async browser => {
  const [late, other] = [await browser.open("2027-03-01", "hop", delay_answers), await browser.open("2027-03-01", "hop")]
  await other.leap_to("rule")
  for (const button of ["Undo", "Leap", "Hint", "Start over", "Use the link"]) {
    if (button === "Use the link") await late.open_link("ride")
    await late.expect_trip(["rude", "rule"])
    await late.type("bull")
    await other.type("able")
    await while_answer_is_late(late, button, () => other.leap_to("able"))
    await other.load()
    for (const tab of [late, other]) await tab.expect_trip(["rude", "rule", "able"])
    await other.press("Undo")
  }
})

await test("nor does it save over a hint that was taken meanwhile", async browser => {
  const [late, other] = [await browser.open("2027-03-01", "hop", delay_answers), await browser.open("2027-03-01", "hop")]
  await other.leap_to("rule", "able")
  await late.expect_trip(["rude", "rule", "able"])
  await late.type("beg")
  await while_answer_is_late(late, "Leap", () => other.press("Hint"))
  await other.load()
  await other.expect_trip(["rude", "rule", "able", "beg"])
  await other.leap_to("")
  await other.expect(".awards li:not(.earned)", ["With a hint"])
})

#!/usr/bin/env node
// What's two seconds old is still there after the browser has been killed.
import { sleep, test } from "./support/chromium.mjs"

await test("a finished trip and its stars outlast a crash", async browser => {
  let tab = await browser.open("2027-03-01", "hop")
  await tab.leap_to("rule", "able")

  // Chromium writes local storage to disk five seconds after its first change, and then seldom.
  await sleep(5000)
  await tab.leap_to("beg", "")
  await sleep(2000)
  await browser.kill()

  tab = await browser.open("2027-03-01", "hop")
  await tab.expect_trip(["rude", "rule", "able", "beg", "rude"])
  await tab.expect(".awards .earned", [
    "4 leaps, each higher than the last", "7 letters spent, and par is 7", "Without a hint",
  ])
  await tab.expect(".stars", ["★★★"])
})

await test("every kind of move outlasts a crash", async browser => {
  const moves = [
    { day: "2027-03-01", course: "hop", button: "Leap", before: ["rule"], after: ["rude", "rule", "able"] },
    { day: "2027-03-01", course: "vault", button: "Undo", before: ["rust", "guest"], after: ["crust", "rust"] },
    { day: "2027-03-01", course: "moonshot", button: "Start over", before: ["sound"], after: ["mound"] },
    { day: "2027-02-28", course: "hop", button: "Hint", before: ["same", "case"], after: ["name", "same", "case"] },
  ]
  let tabs = []
  for (const move of moves) {
    tabs.push(await browser.open(move.day, move.course))
    await tabs.at(-1).leap_to(...move.before)
  }

  await tabs[0].type("able")
  await sleep(5000)
  for (const [i, move] of moves.entries()) {
    await tabs[i].press(move.button)
    await tabs[i].expect_trip(move.after)
  }

  await tabs[3].expect(".hint", ["Try a word of 3 letters that begins with S."])
  await sleep(2000)
  await browser.kill()

  tabs = []
  for (const move of moves) {
    tabs.push(await browser.open(move.day, move.course))
    await tabs.at(-1).expect_trip(move.after)
  }

  await tabs[3].leap_to("sea", "")
  await tabs[3].expect(".awards li:not(.earned)", ["With a hint"])
})

await test("a double press of Back to par can be undone, and both outlast a crash", async browser => {
  const over_par = ["Home is in reach, but par isn't.", "76 words get home, and none is within par."]
  let tab = await browser.open("2027-03-01", "hop")
  await tab.leap_to("rule", "bull")
  for (const [buttons, trip] of [
    [["Undo"], ["rude", "rule", "bull"]],
    [[], ["rude", "rule"]],
  ]) {
    await tab.expect(".lookout [role=status] p", over_par)
    await tab.press(["Back to par", "Back to par"])
    await tab.expect_trip(["rude", "rule"])
    await tab.press(buttons)
    await sleep(2000)
    await browser.kill()
    tab = await browser.open("2027-03-01", "hop")
    await tab.expect_trip(trip)
  }
})

await test("a link's leaps outlast a crash", async browser => {
  let tab = await browser.open("2027-03-01", "hop")
  await tab.open_link("rule-able")
  await tab.expect(".link-notice p", ["These 2 leaps came from a link."])
  await sleep(2000)
  await browser.kill()
  tab = await browser.open("2027-03-01", "hop")
  await tab.expect_trip(["rude", "rule", "able"])
})

await test("what an earlier build saved just before the page was opened outlasts a crash", async browser => {
  let tab = await browser.open("2027-03-01", "hop", () => {
    localStorage.progress = `{"attempts":{"2027-02-01 hop":{"best_stars":2},"2027-03-01 hop":{"route":["rule"]}}}`
  })
  await tab.expect_trip(["rude", "rule"])
  await sleep(2000)
  await browser.kill()

  tab = await browser.open("2027-03-01", "hop")
  await tab.expect_trip(["rude", "rule"])
  tab = await browser.open("2027-02-01", "hop")
  await tab.expect(".stars", ["★★☆"])
})

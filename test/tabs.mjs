#!/usr/bin/env node
// Tabs that really run at the same time, which a page test's never do.
import { sleep, test } from "./support/chromium.mjs"

await test("two tabs that leap at the same instant each get both leaps", async browser => {
  const tabs = [await browser.open("2027-03-01", "hop"), await browser.open("2027-03-01", "vault")]
  await tabs[0].type("rule")
  await tabs[1].type("rust")
  const at = Date.now() + 500
  await Promise.all(tabs.map(tab => tab.press("Leap", at)))
  await sleep(2000)

  for (const tab of tabs) {
    await tab.load()
    await tab.press("Hop")
    await tab.expect_trip(["rude", "rule"])
    await tab.press("Vault")
    await tab.expect_trip(["crust", "rust"])
  }
})

const puzzles = [
  { day: "2027-03-01", course: "hop", words: ["rude", "rule", "able", "beg"] },
  { day: "2027-03-01", course: "vault", words: ["crust", "rust", "guest", "nut"] },
  { day: "2027-02-28", course: "hop", words: ["name", "same", "case", "sea"] },
]

await test("whatever tabs do at about the same time, each puzzle keeps its own trip", async browser => {
  let seed = 2027
  const below = limit => (seed = (seed * 48271) % 2147483647) % limit
  const tabs = [], leaps = [0, 0, 0]
  for (const puzzle of puzzles) tabs.push(await browser.open(puzzle.day, puzzle.course))

  for (let round = 0; round < 8; round++) {
    const buttons = []
    for (const [i, tab] of tabs.entries()) {
      const choices = [...(leaps[i] < 3 ? ["Leap", "Leap", "Leap"] : []), ...(leaps[i] > 0 ? ["Undo", "Start over"] : [])]
      buttons.push(choices[below(choices.length)])
      leaps[i] = { Leap: leaps[i] + 1, Undo: leaps[i] - 1, "Start over": 0 }[buttons[i]]
      if (buttons[i] === "Leap") await tab.type(puzzles[i].words[leaps[i]])
    }

    const at = Date.now() + 200
    await Promise.all(tabs.map((tab, i) => tab.press(buttons[i], at + [0, 0, 3, 500][below(4)])))
    for (const [i, tab] of tabs.entries()) {
      const trip = puzzles[i].words.slice(0, leaps[i] + 1)
      await tab.expect_trip(trip)
      await tab.load()
      await tab.expect_trip(trip)
    }
  }
})

await test("whatever a busy tab does next, it doesn't save over another's leap", async browser => {
  const [busy, other] = [await browser.open("2027-03-01", "hop"), await browser.open("2027-03-01", "hop")]
  await other.leap_to("rule")
  for (const button of ["Leap", "Undo", "Hint", "Start over"]) {
    await busy.expect_trip(["rude", "rule"])
    await busy.type("bull")
    await other.type("able")
    await Promise.all([busy.press(button, Date.now() + 2000), other.press("Leap")])
    await sleep(300)
    await other.load()
    for (const tab of [busy, other]) await tab.expect_trip(["rude", "rule", "able"])
    await other.press("Undo")
  }
})

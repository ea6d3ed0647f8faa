#!/usr/bin/env node
// What becomes of presses that have to wait their turn, which a page test's never do.
import assert from "node:assert/strict"
import { hold_disk, sleep, test } from "./support/chromium.mjs"

await test("nothing that's pressed while the page opens erases a trip", async browser => {
  const first = await browser.open("2027-03-01", "hop")
  await first.leap_to("rule", "able")
  const release = await hold_disk(first)
  const tab = await browser.open("2027-03-01", "hop")
  await tab.expect(".board button", [])
  for (const key of [..."crude", "Enter"]) await tab.send("Input.dispatchKeyEvent", { type: "keyDown", key })
  for (const course of ["Vault", "Hop"]) await tab.press(course)
  await release()
  await tab.expect_trip(["rude", "rule", "able"])
  await tab.load()
  await tab.expect_trip(["rude", "rule", "able"])
})

await test("moves that are pressed during a save are made in order, and typing is kept", async browser => {
  const tab = await browser.open("2027-03-01", "hop")
  await tab.leap_to("rule", "able")
  await tab.type("beg")
  const release = await hold_disk(tab)
  await tab.press(["Leap", "Leap", "Undo", "Undo", "Hint"])
  await release()
  await tab.expect(".hint", ["Try a word of 4 letters that begins with A."])
  await tab.expect_trip(["rude", "rule"])

  await tab.type("able")
  const release_again = await hold_disk(tab)
  await tab.press(["Leap", "B, "])
  await release_again()
  await tab.expect_trip(["rude", "rule", "able"])
  assert.equal(await tab.run(() => document.getElementById("word").value), "b")
})

await test("a double press of Play again or of Undo keeps the finished trip whole", async browser => {
  const tab = await browser.open("2027-03-01", "hop")
  await tab.leap_to("rule", "able", "beg", "")
  await tab.expect(".homecoming h2", ["Home again!"])
  await tab.press(["Play again", "Play again"])
  await tab.expect_trip(["rude"])
  await tab.press(["Undo", "Undo"])
  await sleep(500)
  await tab.expect_trip(["rude", "rule", "able", "beg", "rude"])
})

await test("a move that's being saved stays with its puzzle when another is opened", async browser => {
  const tab = await browser.open("2027-03-01", "vault")
  await tab.leap_to("rust")
  await tab.press("Hop")
  await tab.type("rule")
  const release = await hold_disk(tab)
  await tab.press(["Leap", "Hint", "Vault"])
  await release()
  await sleep(500)
  await tab.expect_trip(["crust", "rust"])
  await tab.expect(".hint", [""])
  await tab.press("Hop")
  await tab.expect_trip(["rude", "rule"])
})

await test("a link that's waiting for the disk stays with its puzzle when another is opened", async browser => {
  const [first, tab] = [await browser.open("2027-03-01", "hop"), await browser.open("2027-03-01", "hop")]
  await first.leap_to("crude")
  await tab.open_link("rule-able")
  await tab.expect(".offer button", ["Use the link", "Keep my trip"])
  const release = await hold_disk(first)
  await tab.press(["Use the link", "Use the link", "Vault"])
  await release()
  await first.expect_trip(["rude", "rule", "able"])
  await tab.expect_trip(["crust"])
  await tab.expect(".link-notice p", [])
})

await test("presses that pile up in a tab that's behind take back none of the leaps it missed", async browser => {
  const [busy, other] = [await browser.open("2027-03-01", "hop"), await browser.open("2027-03-01", "hop")]
  await other.leap_to("rule")
  await busy.expect_trip(["rude", "rule"])
  await other.type("able")
  await Promise.all([busy.press(["Undo", "Undo", "Start over"], Date.now() + 2000), other.press("Leap")])
  await sleep(500)
  await busy.load()
  await busy.expect_trip(["rude", "rule", "able"])
})

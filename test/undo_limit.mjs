#!/usr/bin/env node
// Undo keeps just the last 1,000 moves. A page test would take many minutes to make so many.
import assert from "node:assert/strict"
import { withGame } from "./support/game.mjs"

await withGame("drizzle-1", async game => {
  // Clicks a button until it's disabled, or `most` times, and returns how many clicks that was.
  const clickOften = (label, most) => game.run(async (label, most) => {
    const button = [...document.querySelectorAll("button")].find(it => it.textContent === label)
    let count = 0
    for (; count < most && !button.disabled; count++) await button.click()
    return count
  }, label, most)

  const savedPrints = () => game.run(() => JSON.parse(localStorage.doormat).progress["drizzle-1"].sheet.prints)

  await game.click("Goose")
  await game.press("D3")
  assert.equal(await clickOften("Turn", 1001), 1001)
  assert.equal(await clickOften("Undo", 2000), 1000)

  // Square 17 is D3, and a Goose who faces right there covers D2, C3, D3 and D4.
  assert.deepEqual(await savedPrints(), [["goose", { visitor: "goose", pivot: 17, facing: "right" }]])
})

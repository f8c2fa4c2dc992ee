#!/usr/bin/env node
// A game goes on through two restarts of the browser's graphics, which a page test can't cause.
import assert from "node:assert/strict"
import { withGame } from "./support/game.mjs"

await withGame("shower-1", async game => {
  const bare = await game.pictures()
  await game.click("Wizard")
  await game.press("B2")
  await game.expectSameAfterRestart()
  await game.click("Horse")
  await game.press("F2")
  assert.equal(await game.text(".tally"), "2 of 6 placed")
  await game.expectSameAfterRestart()
  await game.click("Undo")
  await game.click("Undo")
  assert.deepEqual(await game.pictures(), bare)
})

#!/usr/bin/env node
// Every canvas comes back from a restart during the questions, in How to play and in the reviews.
import assert from "node:assert/strict"
import { withGame } from "./support/game.mjs"

await withGame("shower-1", async game => {
  for (let step = 0; step < 6; step++) {
    await game.click("Hint")
    await game.click("Show me")
  }

  assert.equal(await game.text("h2"), "Who came first?")
  await game.click("How to play")
  await game.expectSameAfterRestart()
  await game.click("Got it")
  while (await game.text("h2") === "Who came first?") {
    await game.run(() => document.querySelector(".choices button:enabled").click())
  }

  await game.until("the replay ends", async () => (await game.text(".speech")).startsWith("At last"))
  await game.expectSameAfterRestart()
})

#!/usr/bin/env node
// Restarts the browser's graphics, which a page test can't do, and compares the pictures.
import assert from "node:assert/strict"
import { setTimeout as sleep } from "node:timers/promises"
import { withPage } from "./support/chromium.mjs"

await withPage("/?case=shower-1", async page => {
  const click = label => page.run(label => {
    const buttons = [...document.querySelectorAll("button")]
    buttons.find(button => (button.ariaLabel ?? button.textContent) === label).click()
  }, label)

  const press = async square => page.clickAt(await page.run(square => {
    const { x, y, width } = document.querySelector("#mat").getBoundingClientRect()
    const [column, row] = ["ABCDEFG".indexOf(square[0]), square[1] - 1]
    return [x + (100 + 100 * column) * width / 800, y + (146 + 100 * row) * width / 800]
  }, square))

  const text = selector => page.run(it => document.querySelector(it).textContent, selector)

  // Each canvas's pixels, as a hash, and the scale that it will draw at next. It waits for any mud
  // to stop flying.
  async function pictures() {
    await sleep(700)
    return page.run(() => Promise.all([...document.querySelectorAll("canvas")].map(async canvas => {
      const pen = new OffscreenCanvas(canvas.width, canvas.height).getContext("2d")
      pen.drawImage(canvas, 0, 0)
      const pixels = pen.getImageData(0, 0, canvas.width, canvas.height).data
      const hash = new Uint32Array(await crypto.subtle.digest("SHA-1", pixels))[0]
      const name = canvas.id || canvas.className || "canvas"
      const scale = canvas.getContext("2d").getTransform().a
      return `${name}: ${pixels.some(it => it) ? hash : "blank"} at ${scale}`
    })))
  }

  async function expectSameAfterRestart() {
    const before = await pictures()
    await page.restartGraphics()
    assert.deepEqual(await pictures(), before)
  }

  const bare = await pictures()
  await click("Wizard")
  await press("B2")
  await expectSameAfterRestart()
  await click("Horse")
  await press("F2")
  assert.equal(await text(".tally"), "2 of 6 placed")
  await expectSameAfterRestart()
  await click("Undo")
  await click("Undo")
  assert.deepEqual(await pictures(), bare)

  // Every canvas that there is comes back, in How to play and at each later stage.
  await click("How to play")
  await expectSameAfterRestart()
  await click("Got it")
  for (let step = 0; step < 6; step++) {
    await click("Hint")
    await click("Show me")
  }

  assert.equal(await text("h2"), "Who came first?")
  await expectSameAfterRestart()
  while (await text("h2") === "Who came first?") {
    await page.run(() => document.querySelector(".choices button:enabled").click())
  }

  await page.until("the replay is over", async () => (await text(".speech")).startsWith("At last"))
  await expectSameAfterRestart()
})

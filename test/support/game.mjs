// Plays a case in Chromium, and compares its pictures across a restart of the graphics.
import assert from "node:assert/strict"
import { setTimeout as sleep } from "node:timers/promises"
import { withPage } from "./chromium.mjs"

export const withGame = (name, steps) => withPage(`/?case=${name}`, page => {
  const click = label => page.run(label => {
    const buttons = [...document.querySelectorAll("button")]
    buttons.find(button => (button.ariaLabel ?? button.textContent) === label).click()
  }, label)

  const press = async square => page.clickAt(await page.run(square => {
    const { x, y, width } = document.querySelector("#mat").getBoundingClientRect()
    const [column, row] = ["ABCDEFG".indexOf(square[0]), square[1] - 1]
    return [x + (100 + 100 * column) * width / 800, y + (146 + 100 * row) * width / 800]
  }, square))

  const text = selector => page.run(it => document.querySelector(it).textContent, selector)

  const nextFrame = () => page.run(() => new Promise(requestAnimationFrame))

  // Each canvas's pixels, as a hash, and the scale that it will draw at next. It waits for any mud
  // to stop flying.
  async function pictures() {
    await nextFrame()
    await sleep(500)
    await nextFrame()
    await nextFrame()
    return page.run(() => Promise.all([...document.querySelectorAll("canvas")].map(async canvas => {
      const pen = new OffscreenCanvas(canvas.width, canvas.height).getContext("2d")
      pen.drawImage(canvas, 0, 0)
      const pixels = pen.getImageData(0, 0, canvas.width, canvas.height).data
      const hash = new Uint32Array(await crypto.subtle.digest("SHA-1", pixels))[0]
      const name = canvas.id || canvas.className || "canvas"
      const scale = canvas.getContext("2d").getTransform().a
      return `${name}: ${pixels.some(it => it) ? hash : "blank"} at ${scale}`
    })))
  }

  async function expectSameAfterRestart() {
    const before = await pictures()
    await page.restartGraphics()
    assert.deepEqual(await pictures(), before)
  }

  return steps({ ...page, click, press, text, pictures, expectSameAfterRestart })
})

#!/usr/bin/env node
// When the browser restarts its graphics process, the whole picture comes back by itself.
import assert from "node:assert/strict"
import { withGame } from "./support/page.mjs"

// The share of pixels that plainly differ between two screenshots. This runs in the page.
async function shareChanged(...screenshots) {
  const [before, after] = await Promise.all(screenshots.map(async base64 => {
    const picture = await createImageBitmap(new Blob([Uint8Array.from(atob(base64), c => c.charCodeAt(0))]))
    const pen = new OffscreenCanvas(picture.width, picture.height).getContext("2d", { willReadFrequently: true })
    pen.drawImage(picture, 0, 0)
    return pen.getImageData(0, 0, picture.width, picture.height).data
  }))
  let changed = 0
  for (let at = 0; at < before.length; at += 4) {
    if ([0, 1, 2].some(part => Math.abs(before[at + part] - after[at + part]) > 16)) changed += 1
  }
  return changed / (before.length / 4)
}

// The player may `leave` this picture before the reset, and `comeBack` while the canvases are lost.
async function expectSamePictureAfterReset(page, what, { leave, comeBack } = {}) {
  const screenshot = async () => (await page.send("Page.captureScreenshot")).data
  const before = await screenshot()
  await leave?.()
  await page.browser("Browser.crashGpuProcess")
  await comeBack?.()
  await page.wait(4)
  const share = await page.run(shareChanged, before, await screenshot())
  assert.equal(share, 0, `${what}: ${(100 * share).toFixed(2)}% of the window has changed`)
}

// This stops the robots fidgeting, so that the picture of a game at rest is always the same.
const keepStill = page =>
  page.send("Emulation.setEmulatedMedia", { features: [{ name: "prefers-reduced-motion", value: "reduce" }] })

await withGame(async page => {
  await keepStill(page)
  await page.launch(45, 97, 10)
  await page.launch(45, 37, 15)
  await expectSamePictureAfterReset(page, "after two volleys")
  await expectSamePictureAfterReset(page, "a second time")
  assert.deepEqual(await page.tally(), { waiting: 80, linked: 19, across: 1, fallen: 0 })
})

await withGame(async page => {
  await keepStill(page)
  await page.wait(1)
  await expectSamePictureAfterReset(page, "in a canyon that was chosen meanwhile", {
    leave: () => page.click("The Fang, 0 stars").then(() => page.wait(1)),
    comeBack: () => page.wait(0.1).then(() => page.click("First Gap, 0 stars")),
  })

  await page.click("How to play")
  await page.wait(1)
  await expectSamePictureAfterReset(page, "behind the help")
})

#!/usr/bin/env node
// Every text on the page can be read, whether or not a dialog is open. That includes Stet's own
// notices, which it moves into whichever dialog is open.
import assert from "node:assert/strict"
import { withGame } from "./support/page.mjs"

const warning = "Your changes couldn't be saved on this device."

// This and the next run in the page.
function fillStorage() {
  for (let size = 1 << 20, key = 0; size > 0; key += 1) {
    try { localStorage.setItem(key, "x".repeat(size)) } catch { size >>= 1 }
  }
}

// Each text that shows, and its contrast with the CSS backgrounds behind it. As in WCAG, a disabled
// control doesn't count.
function contrasts() {
  const pen = new OffscreenCanvas(1, 1).getContext("2d", { willReadFrequently: true })
  const luminance = layers => {
    for (const color of ["white", ...layers]) {
      pen.fillStyle = color
      pen.fillRect(0, 0, 1, 1)
    }
    const [red, green, blue] = [...pen.getImageData(0, 0, 1, 1).data].map(part => part / 255)
      .map(part => part <= 0.04045 ? part / 12.92 : ((part + 0.055) / 1.055) ** 2.4)
    return 0.2126 * red + 0.7152 * green + 0.0722 * blue
  }
  const backgrounds = element =>
    element ? [...backgrounds(element.parentElement), getComputedStyle(element).backgroundColor] : []

  const found = [], texts = document.createTreeWalker(document.body, NodeFilter.SHOW_TEXT)
  while (texts.nextNode()) {
    const text = texts.currentNode.data.trim(), element = texts.currentNode.parentElement
    if (!text || !element.checkVisibility() || element.closest(":disabled")) continue
    const behind = backgrounds(element)
    const levels = [behind, [...behind, getComputedStyle(element).color]].map(layers => luminance(layers) + 0.05)
    found.push({ text, contrast: Math.max(...levels) / Math.min(...levels) })
  }
  return found
}

async function expectReadable(page, when) {
  for (const scheme of ["light", "dark"]) {
    await page.send("Emulation.setEmulatedMedia", { features: [{ name: "prefers-color-scheme", value: scheme }] })
    await page.wait(0.5)
    const found = await page.run(contrasts)
    assert.ok(found.some(({ text }) => text === warning), `there's no warning ${when}`)
    assert.deepEqual(found.filter(({ contrast }) => contrast < 4.5).map(faint => ({ ...faint, when, scheme })), [])
  }
}

await withGame(async page => {
  await page.run(fillStorage)
  for (const aim of [[45, 97, 10], [45, 37, 15], [15, 69, 25]]) await page.launch(...aim)
  await page.waitFor(".result")
  await expectReadable(page, "with the result open")
  await page.click("Try again")
  await expectReadable(page, "once the result has closed")
  await page.click("How to play")
  await expectReadable(page, "with the help open")
})

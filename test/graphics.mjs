#!/usr/bin/env node
// Restarts the browser's graphics, and compares the whole window with how it looked before.
import assert from "node:assert/strict"
import { differences, sleep, withTab } from "./chromium.mjs"

// With these, canvases are kept on a GPU that's drawn in software.
const flags = [
  "--enable-gpu", "--enable-gpu-rasterization", "--ignore-gpu-blocklist", "--use-angle=swiftshader",
  "--enable-unsafe-swiftshader", "--disable-gpu-process-crash-limit",
]
const couples = [[300, 400], [350, 400], [900, 400], [950, 400]]

// Returns once the browser can draw again.
async function restartGraphics(tab) {
  await tab.run(() => {
    window.isRestored = false
    document.addEventListener("contextrestored", () => { window.isRestored = true }, true)
  })
  await tab.sendToBrowser("Browser.crashGpuProcess")
  await tab.until(() => window.isRestored)
}

// A GPU that's drawn in software can take long over one frame, so this waits for frames too.
async function settledPicture(tab) {
  await sleep(1500)
  await tab.frames(5)
  return tab.picture()
}

async function expectPicture(tab, wanted, when) {
  const wrong = differences(wanted, await settledPicture(tab)).length
  assert.equal(wrong, 0, `${wrong} pixels are wrong ${when}`)
}

function rollTo(tab, percent) {
  return tab.run(value => {
    const slider = document.querySelector("input[type=range]")
    slider.value = value
    slider.dispatchEvent(new Event("input", { bubbles: true }))
  }, percent)
}

await withTab(flags, async tab => {
  await tab.open(couples)
  await tab.choose(300, 382)
  await tab.rename("Tom")
  await rollTo(tab, 100)
  const farEnd = await settledPicture(tab)
  await rollTo(tab, 0)
  await tab.choose(300, 382)
  const withCard = await settledPicture(tab)

  await restartGraphics(tab)
  await expectPicture(tab, withCard, "with a card open")
  await rollTo(tab, 100)
  await expectPicture(tab, farEnd, "at the far end")
  await rollTo(tab, 0)
  await tab.press("Undo")
  await tab.choose(300, 382)
  assert.equal(await tab.text("aside h2"), "Feng An")
})

#!/usr/bin/env node
// Restarts the browser's graphics, and compares the whole window with how it looked before.
import assert from "node:assert/strict"
import { couples, differences, sleep, withTab } from "./chromium.mjs"

// With these, canvases are kept on a GPU that's drawn in software.
const flags = [
  "--enable-gpu", "--enable-gpu-rasterization", "--ignore-gpu-blocklist", "--use-angle=swiftshader",
  "--enable-unsafe-swiftshader", "--disable-gpu-process-crash-limit",
]

// Returns once the browser can draw again.
async function restartGraphics(tab) {
  await tab.run(() => {
    window.isRestored = false
    document.addEventListener("contextrestored", () => { window.isRestored = true }, true)
  })
  await tab.sendToBrowser("Browser.crashGpuProcess")
  await tab.until(() => window.isRestored)
}

// Just where the tip of Nuwa's tail comes to rest depends on how long the frames are, by enough to
// change a pixel. So the page is told that each takes a tenth of a second, however long it does.
function evenOutFrames() {
  const request = window.requestAnimationFrame
  let frame, clock = 0
  window.requestAnimationFrame = draw => request(time => {
    if (time !== frame) [frame, clock] = [time, clock + 100]
    draw(clock)
  })
}

// A GPU that's drawn in software can take long over one frame, so this also waits for Nuwa's tail to
// come to rest.
async function settledPicture(tab) {
  await sleep(1500)
  for (let last = await tab.picture(); ; ) {
    await tab.frames(5)
    const next = await tab.picture()
    if (differences(last, next).length === 0) return next
    last = next
  }
}

async function expectPicture(tab, wanted, when) {
  const wrong = differences(wanted, await settledPicture(tab))
  assert.equal(wrong.length, 0, `${wrong.length} pixels are wrong ${when}, from ${JSON.stringify(wrong[0])}`)
}

// A browser may keep only some canvases on the GPU. This wipes those that aren't on the page, as a
// restart would.
function wipeSheets(tab) {
  return tab.run(() => {
    for (const sheet of window.sheets.filter(it => !it.isConnected)) {
      sheet.dispatchEvent(new Event("contextlost", { cancelable: true }))
      sheet.getContext("2d").reset()
      sheet.dispatchEvent(new Event("contextrestored"))
    }
  })
}

function trackSheets() {
  const getContext = HTMLCanvasElement.prototype.getContext
  window.sheets = []
  HTMLCanvasElement.prototype.getContext = function (...options) {
    if (!window.sheets.includes(this)) window.sheets.push(this)
    return getContext.apply(this, options)
  }
}

function rollTo(tab, percent) {
  return tab.run(value => {
    const slider = document.querySelector("input[type=range]")
    slider.value = value
    slider.dispatchEvent(new Event("input", { bubbles: true }))
  }, percent)
}

async function checkTwoCouples(tab) {
  await tab.open(couples)
  await tab.choose(300, 400)
  await tab.rename("Tom")
  await rollTo(tab, 100)
  const farEnd = await settledPicture(tab)
  await rollTo(tab, 0)
  await tab.choose(300, 400)
  const withCard = await settledPicture(tab)

  await restartGraphics(tab)
  await expectPicture(tab, withCard, "with a card open")
  await rollTo(tab, 100)
  await expectPicture(tab, farEnd, "at the far end")
  await rollTo(tab, 0)
  await tab.press("Undo")
  await tab.choose(300, 400)
  assert.equal(await tab.text("aside h2"), "Feng An")
}

// This has every kind of picture that the page keeps, and something both to undo and to redo.
async function checkBusyScroll(tab) {
  await tab.send("Page.addScriptToEvaluateOnNewDocument", { source: `(${trackSheets})()` })
  await tab.open([...couples, [600, 560], [650, 570], [550, 570], [600, 610], [540, 455], [4000, 500]])
  await tab.choose(300, 400)
  for (const name of ["Tom", "Reed"]) await tab.rename(name)
  await tab.press("Undo")
  await tab.choose(900, 400)
  await tab.press("Move")
  await tab.point(800, 600)
  const save = await tab.run(() => localStorage.scroll)
  const moving = await settledPicture(tab)

  for (const upset of [restartGraphics, wipeSheets]) {
    await upset(tab)
    await expectPicture(tab, moving, `during a move, after ${upset.name}`)
  }

  assert.equal(await tab.run(() => localStorage.scroll), save)
  await tab.press("Redo")
  await tab.choose(300, 400)
  assert.equal(await tab.text("aside h2"), "Feng Reed")
}

await withTab(flags, async tab => {
  await tab.send("Page.enable")
  await tab.send("Page.addScriptToEvaluateOnNewDocument", { source: `(${evenOutFrames})()` })
  await checkBusyScroll(tab)
  await checkTwoCouples(tab)
})

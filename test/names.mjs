#!/usr/bin/env node
// Gives people awkward names, and looks at where the browser draws them and the words around them.
import assert from "node:assert/strict"
import { couples, differences, isInside, withTab } from "./chromium.mjs"

const row = "[role=treeitem][aria-level='2'][aria-posinset='2']"
const reversed = "\u202eBao"
const streak = "a" + "\u0301".repeat(300)

// Each turns text around, tries to break out of its isolation, or draws far up, down or across.
const awkwardNames = [
  reversed, "\u2069\u2069\u202eBao", "\u2067\u2067שרה", "Bo\u001c\u202eb", "שרה 2!",
  streak, "a" + "\u0323".repeat(300), "ก" + "\u0e49".repeat(300), "क" + "\u093e".repeat(300), "\ufdfd".repeat(12),
]
const ordinaryNames = ["Zoë", "Nguyễn", "小泥", "ỄẪỘ", "jeff", "👍🏽", "WWWWWWWWWWWW"]

// An element's characters, apart from those of `name`, have to run from left to right and then down.
async function expectInOrder(tab, selector, name) {
  const boxes = await tab.run((selector, name) => {
    const element = document.querySelector(selector), range = new Range(), boxes = []
    const walker = document.createTreeWalker(element, NodeFilter.SHOW_TEXT)
    while (walker.nextNode()) {
      for (let at = 0; at < walker.currentNode.length; at++) {
        range.setStart(walker.currentNode, at)
        range.setEnd(walker.currentNode, at + 1)
        boxes.push(range.getBoundingClientRect().toJSON())
      }
    }

    // The list of families writes a character that can't be seen as its code.
    const shown = element.querySelector(".tree-label")?.textContent.replace("Feng ", "") ?? name
    const around = element.textContent.replaceAll(shown, " ".repeat(shown.length))
    return boxes.filter((box, at) => around[at].trim() && box.width > 0)
  }, selector, name)
  const follows = (box, last) => box.top > last.top + last.height / 2 || box.left > last.left
  assert.ok(boxes.slice(1).every((box, at) => follows(box, boxes[at])), `${selector} is out of order`)
}

// The pixels that change when an element and all that's in it are given a style.
async function changedBy(tab, selector, property, value) {
  const restyle = value => tab.run((selector, property, value) => {
    for (const it of document.querySelectorAll(`${selector}, ${selector} *`)) it.style.setProperty(property, value)
  }, selector, property, value)
  const before = await tab.picture()
  await restyle(value)
  const after = await tab.picture()
  await restyle("")
  return differences(before, after)
}

async function expectDrawnWithin(tab, selector, frame) {
  const ink = await changedBy(tab, selector, "-webkit-text-fill-color", "transparent")
  const box = await tab.box(frame)
  assert.ok(ink.length > 0, `${selector} shows nothing`)
  assert.equal(ink.filter(pixel => !isInside(pixel, box)).length, 0, `${selector} is drawn outside ${frame}`)
}

// A reversed name leaves the line in order, a pile of accents is kept through a reload but drawn only
// on the card, and an ordinary name isn't cut off.
async function checkLineAndCard(tab) {
  await tab.open(couples)
  await tab.choose(350, 400)
  await tab.rename(reversed)
  await tab.press("Move")
  await tab.point(1000, 400)
  assert.equal(await tab.text("#advice"), `Feng ${reversed} would join the Jiang family.`)
  await expectInOrder(tab, "#advice", reversed)

  await tab.press("Cancel")
  await tab.rename(streak)
  await tab.load()
  await tab.choose(350, 400)
  assert.equal(await tab.text("aside h2"), `Feng ${streak}`)
  await expectDrawnWithin(tab, "aside h2", "aside")

  for (const name of ["Zoë", "Nguyễn", "小泥"]) {
    await tab.rename(name)
    assert.equal((await changedBy(tab, "aside h2", "overflow", "visible")).length, 0, `${name} is cut off`)
  }
}

// Calls `look` for each place where a name shows, with what it has to stay inside.
async function visitEachPlace(tab, name, look) {
  await tab.choose(200, 400)
  await tab.press("Rename")
  await tab.type(name)
  await look("#given-name", "aside")
  await tab.rename(name)
  await look("aside h2", "aside")

  await tab.press("Move")
  await tab.point(200, 420)
  await look("#advice", "#advice")
  await tab.press("Cancel")
  await tab.press("Close the card")

  await tab.choose(150, 400)
  await tab.rename(name)
  await look("#objection", "aside")
  await tab.press("Close the card")

  await tab.press("3 people")
  await tab.press("Feng family")
  await tab.until(() => document.getAnimations().length === 0)
  await look(row, row)
  await tab.press("Close")

  // They're named as a partner too, once someone else is being moved.
  await tab.choose(150, 400)
  await tab.press("Move")
  await tab.click(50, 600)
  await tab.press("Move")
  await tab.point(250, 400)
  assert.equal(await tab.text("#advice"), `An would start a family with ${name} and Chun.`)
  await look("#advice", "#advice")
}

async function checkEveryPlace(tab) {
  const places = [[150, 400], [200, 400], [300, 400]]
  for (const name of awkwardNames) {
    await tab.open(places, 390, 700)
    await visitEachPlace(tab, name, async (selector, frame) => {
      await expectDrawnWithin(tab, selector, frame)
      await expectInOrder(tab, selector, name)
      const [box, outer] = [await tab.box(selector), await tab.box(frame === "aside" ? frame : "body")]
      assert.ok(outer.left <= box.left && box.right <= outer.right, `${selector} is too wide`)
    }).catch(error => { throw new Error(`For ${escape(name).slice(0, 40)}, ${error.message}`) })
  }

  for (const name of ordinaryNames) {
    await tab.open(places, 390, 700)
    await visitEachPlace(tab, name, async selector => {
      // The field scrolls, and in a row the words about someone are meant to give way.
      if (selector === "#given-name") return
      const holder = selector === row ? `${row} .tree-label` : selector
      assert.equal((await changedBy(tab, holder, "overflow", "visible")).length, 0, `${name} is cut off in ${holder}`)
    })
  }
}

await withTab([], async tab => {
  await checkEveryPlace(tab)
  await checkLineAndCard(tab)
})

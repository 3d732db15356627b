#!/usr/bin/env node
// A press that comes before the page has shown what happened last moves and marks nothing, and says
// so. Once that's shown, the same press works.
import assert from "node:assert/strict"
import { finish, test } from "./support/chromium.mjs"

const fund = "Fund: Plug the sluice"
const firstRow = ".entry button"
const handle = "[data-stage=proposed] li > button"

const click = async (tab, target) => {
  const spot = await tab.pointOf(target)
  return () => tab.clickAt(spot)
}

const keys = (...names) => async (tab, target) => {
  await tab.focus(target)
  return () => tab.press(...names)
}

const drag = async (tab, target) => {
  const from = await tab.pointOf(target)
  const along = x => ({ ...from, x: from.x + x })
  return () => Promise.all([
    tab.mouse("mousePressed", from),
    ...[20, 150, 300].map(x => tab.mouse("mouseMoved", along(x))),
    tab.mouse("mouseReleased", along(300)),
  ])
}

// Every way to move or mark a repair, with its screen, its control and any click that leads to it.
const presses = {
  "a click on a row": ["/", click, firstRow],
  "Enter on a row": ["/", keys("enter"), firstRow],
  "Space on a row": ["/", keys("space"), firstRow],
  "a click on a card": ["/repairs", click, fund],
  "moving a card back": ["/repairs", click, "Move back: Plug the sluice"],
  "dragging a card": ["/repairs", drag, handle],
  "moving a card by the keys": ["/repairs", keys("space", "right", "space"), handle],
  "a click on a dam's page": ["/dams/500", click, fund],
  "a mark": ["/plan", click, "Required: Plug the sluice"],
  "a yes to funding the plan": ["/plan", click, "Fund", "Fund the plan"],
}

// Makes the press once the page has handled `event`, and before it has shown the result.
async function assertRefused(tab, event, cause, press) {
  await tab.whileBusy(queue => queue(press()), { event, cause })
  const before = await tab.run(() => window.storedAtStall)
  assert.ok(await tab.stored() === before, "It changed the board.")
  assert.ok(await tab.saysRefused(), "It wasn't refused.")
}

// This takes no turn, so the tab that hears of it has no other reason to refuse a change.
const editStored = tab => tab.run(() => {
  localStorage.setItem("portfolio", localStorage.getItem("portfolio").replace("1931", "1932"))
})

for (const [name, [address, prepare, target, opener]] of Object.entries(presses)) {
  await test(`${name} waits for another tab's change to be shown`, async open => {
    const other = await open("/")
    await other.click("Fund: Densify the fill", "Undo")
    const tab = await open(address)
    if (opener) await tab.click(opener)
    await assertRefused(tab, "storage", () => editStored(other), await prepare(tab, target))
    await tab.click("Dismiss")

    const before = await tab.stored()
    if (opener) await tab.click(opener)
    await (await prepare(tab, target))()
    await tab.settle()
    assert.ok(await tab.stored() !== before, "The next press did nothing.")
  })
}

// What this tab can do that puts another button where a press is aimed.
const causes = {
  "funding the first row": [click, firstRow, "click"],
  "Undo": [click, "Undo", "click"],
  "Ctrl+Z": [keys("ctrl+z"), "Undo", "keydown"],
  "a menu that closes": [click, "Download the ranking as CSV", "click", "File"],
}

for (const [name, [prepare, target, event, opener]] of Object.entries(causes)) {
  await test(`a click waits for ${name} to be shown`, async open => {
    const tab = await open("/")
    await tab.click(fund)
    const press = await click(tab, firstRow)
    if (opener) await tab.click(opener)
    await assertRefused(tab, event, await prepare(tab, target), press)
  })
}

for (const [name, target] of [["a row", firstRow], ["the budget's slider", "Slide the budget"]]) {
  await test(`a click on ${name} waits for its screen to be shown`, async open => {
    const tab = await open("/")
    const press = await click(tab, target)
    await tab.click("Dams")
    await assertRefused(tab, "popstate", () => tab.run(() => history.back()), press)
    await press()
    await tab.settle()
    assert.ok(await tab.stored(), "The next press did nothing.")
  })
}

await test("a second Enter doesn't build what the first has funded", async open => {
  const tab = await open("/dams/500")
  const enter = await keys("enter")(tab, fund)
  await assertRefused(tab, "click", enter, enter)
})

for (const [name, prepare] of [["a click on Undo", click], ["Ctrl+Z", keys("ctrl+z")]]) {
  await test(`${name} says that another tab's change has come first`, async open => {
    const [tab, other] = [await open("/"), await open("/blank")]
    await tab.click(fund)
    await assertRefused(tab, "storage", () => editStored(other), await prepare(tab, "Undo"))
  })
}

await finish()

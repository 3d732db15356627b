#!/usr/bin/env node
// Whatever a busy tab is asked to do, it keeps what another has saved meanwhile.
import assert from "node:assert/strict"
import { finish, test } from "./support/chromium.mjs"

const budget = "Budget, including what's funded or built"
const fund = "Fund: Plug the sluice"

const form = (button, field, text) => async tab => {
  await tab.click(button)
  await tab.type(field, text)
}

const clicks = (...targets) => tab => tab.click(...targets)

// Each has a screen, the control that makes the change, and the steps that lead up to that.
const changes = {
  "funding a repair": ["/", fund],
  "moving a card back": ["/repairs", "Move back: Plug the sluice"],
  "marking a repair": ["/plan", "Required: Plug the sluice"],
  "funding the plan": ["/plan", "Fund", clicks("Fund the plan")],
  "typing a budget": ["/", ".hero h1", tab => tab.type(budget, "2M")],
  "sliding the budget": ["/", "Slide the budget"],
  "adding a dam": ["/dams", "Save", form("Add a dam", "Name", "Cedar")],
  "saving a chain": ["/dams/100", "Save", form("Edit Overtopping in a flood", "Name", "Flood")],
  "saving a repair": ["/dams/100", "Save", form("Edit Armor the crest", "Cost", "1M")],
  "deleting a dam": ["/dams/100", "Delete the dam", clicks("Edit the dam", "Delete")],
  "starting an empty board": ["/", "Start your own board"],
  "Undo": ["/", "Undo", clicks(fund)],
  "Redo": ["/", "Redo", clicks(fund, "Undo")],
}

// Makes the click while the tab is busy and the other moves a repair, and says how the tab took it.
async function clickWhileBusy(tab, other, target) {
  const spot = await tab.pointOf(target)
  await tab.run(() => {
    for (const name of ["pointerup", "storage"]) addEventListener(name, () => window.first ??= name)
  })
  let theirs
  await tab.whileBusy(async queue => {
    await other.click("Mark studied: Pave the toe apron")
    theirs = await other.stored()
    queue(tab.clickAt(spot))
  })

  // The browser may let the news come first, and then the click was an ordinary one.
  if (await tab.run(() => window.first) === "storage") return "ordinary"
  if (await tab.saysRefused()) return "refused"
  return await tab.stored() === theirs ? "dropped" : "made"
}

// A new tab reads what's really stored.
async function assertKept(open) {
  assert.equal((await (await open("/blank")).repair("Pave the toe apron"))?.stage, "studied")
}

for (const [change, [address, target, prepare]] of Object.entries(changes)) {
  await test(`${change} keeps another tab's save, or is refused with a message`, async open => {
    const [tab, other] = [await open(address), await open("/dams/200")]
    await prepare?.(tab)
    assert.notEqual(await clickWhileBusy(tab, other, target), "dropped")
    await assertKept(open)
  })
}

await test("a form that was refused keeps its typing, and can then be saved", async open => {
  const [tab, other] = [await open("/dams/100"), await open("/dams/200")]
  await form("Edit Armor the crest", "Cost", "777k")(tab)
  if (await clickWhileBusy(tab, other, "Save") === "refused") await tab.click("Save")
  assert.equal((await tab.repair("Armor the crest")).cost, 777_000)
  await assertKept(open)
})

await test("discarding a damaged text spares the board that has taken its place", async open => {
  const [tab, other] = [await open("/"), await open("/dams/200")]
  await tab.click("Discard the text")
  await clickWhileBusy(tab, other, "Discard it for good")
  await assertKept(open)
}, "Damaged")

await finish()

#!/usr/bin/env node
// Two tabs and quick clicks on the largest board, where Priorities takes seconds to answer. Run
// `stet build` first.
import assert from "node:assert/strict"
import { finish, sleep, test } from "../test/support/chromium.mjs"

// Each dam has three chains of three steps, three shaky estimates and six studied repairs.
function dam(at) {
  const id = at * 20 + 1
  const step = (id, oneIn, confidence = "firm") =>
    ({ id, name: `Step ${id}`, estimate: { chance: 1e12 / oneIn, confidence } })
  const repair = (id, step) => ({
    id,
    name: `Repair ${id}`,
    cost: 100_000 + id * 7919 % 900_000,
    stage: "studied",
    cuts: [{ step, percent: 50 }],
  })
  const chains = [id + 1, id + 7, id + 13]
  return {
    id,
    name: `Dam ${at}`,
    about: "",
    modes: chains.map(id => ({
      id,
      name: `Mode ${id}`,
      score: at + 1,
      steps: [step(id + 1, 100), step(id + 2, 5, "shaky"), step(id + 3, 2)],
    })),
    repairs: chains.flatMap(id => [repair(id + 4, id + 2), repair(id + 5, id + 3)]),
  }
}

const dams = Array.from({ length: 400 }, (_, at) => dam(at))
const board = JSON.stringify({ budget: 100_000_000, dams, next_id: 9999 })

const firstName = async tab => (await tab.texts("li:first-child .entry h3"))[0]

async function funded(tab) {
  const repairs = (await tab.board()).dams.flatMap(dam => dam.repairs)
  return repairs.filter(it => it.stage === "funded").map(it => it.name)
}

await test("a click in a busy tab keeps what another has funded", async open => {
  const [a, b] = [await open("/"), await open("/dams/1")]
  const [first, spot] = [await firstName(a), await a.pointOf(".entry button")]
  for (const name of ["Repair 6", "Repair 12"]) {
    await b.click(`Fund: ${name}`)
    await sleep(400)
  }

  await a.clickAt(spot)
  await a.settle()
  if (await a.saysRefused()) await a.click(".entry button")
  for (const tab of [a, b]) {
    await tab.visit("/dams/1")
    assert.deepEqual(await funded(tab), ["Repair 6", "Repair 12", first])
  }
}, board)

await test("a second click in a busy tab keeps a cost that another has saved", async open => {
  const [a, b] = [await open("/"), await open("/dams/1")]
  const [first, spot] = [await firstName(a), await a.pointOf(".entry button")]
  await b.click("Edit Repair 6")
  await b.type("Cost", "$777k")
  const firstClick = a.clickAt(spot)
  await sleep(400)
  await b.click("Save")
  await Promise.all([firstClick, a.clickAt(spot)])
  await a.settle()
  await b.visit("/dams/1")
  assert.equal((await b.repair("Repair 6")).cost, 777_000)
  assert.equal((await b.repair(first)).stage, "funded")
}, board)

await test("a second click funds nothing until the first has been shown", async open => {
  const tab = await open("/")
  const [first, spot] = [await firstName(tab), await tab.pointOf(".entry button")]
  const firstClick = tab.clickAt(spot)
  await sleep(700)
  await Promise.all([firstClick, tab.clickAt(spot)])
  await tab.settle()
  assert.deepEqual(await funded(tab), [first])
  await tab.click("Undo")
  assert.deepEqual(await funded(tab), [])

  await tab.click(".entry button")
  const next = await firstName(tab)
  await tab.click(".entry button")
  assert.deepEqual((await funded(tab)).sort(), [first, next].sort())
}, board)

await test("a click funds nothing on a screen that's still being drawn", async open => {
  const tab = await open("/")
  const spot = await tab.pointOf(".entry button")
  await tab.visit("/method")
  const linkClick = tab.clickAt(await tab.pointOf("Priorities"))
  await sleep(400)
  await Promise.all([linkClick, tab.clickAt(spot)])
  await tab.settle()
  assert.deepEqual(await funded(tab), [])
  assert.ok(await tab.saysRefused())
}, board)

await finish()

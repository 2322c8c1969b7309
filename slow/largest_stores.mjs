#!/usr/bin/env node
// Searches the largest stores on the built site. That takes minutes, so the gate doesn't run this.
// After `stet build`, run it with SITE=site/tmp/site.
import assert from "node:assert/strict";
import { until, withPage } from "../test/helpers/browser.mjs";
import { listOf } from "../test/helpers/lists.mjs";

const linesOf = (count, make) => listOf(count, make).join("\n");

const catalog = (count) => linesOf(count, (i) => `B${i},${6 + (i % 17)},${5 + (i % 13)},${3 + (i % 11)},1`);
const pairs = (count) => linesOf(count, (i) => `N${i},P${i % 300}\nN${i},P${Math.floor(i / 100) % 300}`);
const rates = linesOf(70, (i) => `${i + 1},${5 + i}`);

await withPage(900, async (page) => {
  await enter(page, {
    "Products": linesOf(300, (i) => `P${i},${2 + (i % 7)},${2 + (i % 5)},${1 + (i % 3)},1`),
    "Past orders": pairs(20_000),
    "Box catalog": catalog(1700),
    "Carrier rates": rates,
  });
  const first = await search(page, "20,000 orders in a full catalog");
  await checkDownload(page, 20_000, first);

  await page.click(`Ban ${first[0]}`);
  await page.click(`Pin ${first[1]}`);
  const second = await search(page, "A rerun");
  assert(!second.includes(first[0]) && second.includes(first[1]));

  await page.click(`Allow ${first[0]}`);
  await page.click(`Unpin ${first[1]}`);
  await enter(page, { "Past orders": pairs(15_000) });
  await search(page, "15,000 orders");
  assert.deepEqual(await page.texts("h1 em"), ["$1,445,381 a year"]);
});

// Whatever its shape, a store is refused before the wait or gets its lineup. No two of these orders
// are alike and each fits every box, which takes the most room.
for (const [orders, items] of [[5000, 2], [30_000, 2], [200_000, 3], [9000, 100]]) {
  await withPage(1800, async (page) => {
    const order = (i) => [`N${i},P${i % 500}`, `N${i},P${500 + Math.floor(i / 500)},${items - 1}`].join("\n");
    const roomy = (count) => linesOf(count, (i) => `B${i},${12 + (i % 9)},${10 + (i % 7)},${8 + (i % 5)},1`);
    await enter(page, {
      "Products": linesOf(1000, (i) => `P${i},0.5,0.5,0.5,0.1`),
      "Box catalog": roomy(20_000),
      "Carrier rates": rates,
      "Past orders": linesOf(orders, order),
    });
    const most = await mostBoxes(page);
    await enter(page, { "Box catalog": roomy(most + 1) });
    assert.equal(await mostBoxes(page), most);

    await enter(page, { "Box catalog": roomy(most) });
    const lineup = await search(page, `${orders} orders of ${items} items in ${most} boxes`);
    await page.click(`Ban ${lineup[0]}`);
    const second = await search(page, "A rerun");
    assert(!second.includes(lineup[0]));
    await checkDownload(page, orders, second);
  });
}

async function mostBoxes(page) {
  const [bar] = await page.texts(".run-bar");
  const refusal = bar.match(/too large to search.* to ([\d,]+) boxes/);
  assert(refusal, `A store that's too large isn't refused: ${bar}`);
  return Number(refusal[1].replaceAll(",", ""));
}

async function isIdle(page) {
  return (await page.texts(".run-bar progress")).length === 0;
}

async function enter(page, tables) {
  await page.click("Your data");
  await until(() => isIdle(page));
  for (const [label, text] of Object.entries(tables)) await page.fill(label, text);
}

// Returns the names of the lineup's boxes.
async function search(page, name) {
  const start = performance.now();
  await page.click("Run the search");
  await until(() => isIdle(page));
  assert.deepEqual(await page.texts(".run-bar"), [], `${name} got no lineup.`);
  console.log(`${name} took ${((performance.now() - start) / 1000).toFixed(0)} s.`);
  return (await page.texts(".slot-name")).slice(0, -1);
}

async function checkDownload(page, orders, lineup) {
  await page.click("Orders");
  await page.click("Download all as CSV");
  const rows = (await page.takeDownload("orders-by-box.csv")).trim().split(/\r?\n/).slice(1);
  assert.deepEqual(rows.map((row) => row.split(",")[0]), listOf(orders, (i) => `N${i}`));
  assert(rows.every((row) => [...lineup, "Oversize"].includes(row.split(",").at(-3))));
  await page.click("Lineup");
}

#!/usr/bin/env node
// Times what zones add to a search of 10,000 orders that repeat, since the same items are then
// priced once for each zone. The searches are too short to time on a busy machine, so the gate
// doesn't run this. After `stet build`, run it with SITE=site/tmp/site.
import assert from "node:assert/strict";
import { until, withPage } from "../test/helpers/browser.mjs";
import { isSettled, search } from "../test/helpers/searching.mjs";
import * as store from "../test/helpers/store.mjs";

const median = (numbers) => numbers.toSorted((a, b) => a - b)[numbers.length >> 1];

await withPage(500, async (page) => {
  await until(() => isSettled(page));
  await page.click("Your data");
  for (const [label, text] of Object.entries(store.tables)) await page.fill(label, text);

  for (const kinds of [300, 1250, 3000]) {
    const orders = store.orders.map((it, i) => ({ ...it, lines: store.orders[i % kinds].lines }));
    await page.click("Your data");
    await page.fill("Past orders", store.pasted(orders));
    const [plain, zoned] = [[], []];
    for (let turn = 0; turn < 5; turn++) {
      plain.push(await searchWith(page, store.tables["Carrier rates"]));
      zoned.push(await searchWith(page, store.zonedRates));
    }

    const ratio = median(zoned) / median(plain);
    console.log(`With ${kinds} kinds of order, zones took ${ratio.toFixed(2)} times as long.`);
    assert(ratio <= 2, "Zones more than double the search's time.");
  }
});

async function searchWith(page, rates) {
  await page.click("Your data");
  await page.fill("Carrier rates", rates);
  const start = performance.now();
  await search(page);
  return performance.now() - start;
}

#!/usr/bin/env node
// Repeats the run of 10,000 orders and 100 boxes that README.md gives times for, on the built site,
// without zones, with them, and with a longest box, and checks every order in the download.
import assert from "node:assert/strict";
import { until, withPage } from "./helpers/browser.mjs";
import { isSettled, search } from "./helpers/searching.mjs";
import * as store from "./helpers/store.mjs";

// A step may take this many times as long as README.md says, since a machine may be slow or busy.
const leeway = 10;

await withPage(300, async (page) => {
  await until(() => isSettled(page));
  await page.click("Your data");
  for (const [label, text] of Object.entries(store.tables)) await page.fill(label, text);
  await timed("A key", 1, () => page.fill("Past orders", store.tables["Past orders"] + "\n"));

  const plain = await timed("The search", 6, () => search(page));
  const first = await checkedLineup(page);

  const [banned, pinned] = [first[2], first[4]];
  await page.click(`Ban ${banned.name}`);
  await page.click(`Pin ${pinned.name}`);
  await timed("A rerun", 1, () => search(page));
  const second = await checkedLineup(page);
  assert(second.includes(pinned) && !second.includes(banned));

  await page.click(`Unpin ${pinned.name}`);
  await page.click(`Allow ${banned.name}`);
  await page.click("Your data");
  await page.fill("Carrier rates", store.zonedRates);
  const zoned = await timed("The search with zones", 6, () => search(page));
  assert(zoned <= 2 * plain, "Zones more than double the search's time.");
  const unlimited = await checkedLineup(page, true);

  const isTooLong = (box) => box.sides[0] > 14;
  await page.click("Your data");
  await page.set("Longest box (in)", "14");
  await timed("A rerun with a longest box", 1, () => search(page));
  assert(unlimited.some(isTooLong) && !(await checkedLineup(page, true)).some(isTooLong));
  const [limit] = await page.texts(".box-limit");
  assert(limit.includes(`14 in, and ${store.boxes.filter(isTooLong).length} boxes`), limit);

  await page.click("Compare");
  await timed("Going back to no limit", 1, async () => {
    await page.click("Go back to Run 1");
    await page.click("Lineup");
    await until(() => isSettled(page));
  });
  assert.deepEqual(await checkedLineup(page, true), unlimited);
});

async function timed(name, usualSeconds, step) {
  const start = performance.now();
  await step();
  const seconds = (performance.now() - start) / 1000;
  console.log(`${name} took ${seconds.toFixed(1)} s, and README.md says about ${usualSeconds}.`);
  assert(seconds <= usualSeconds * leeway, `${name} is too slow.`);
  return seconds;
}

async function checkedLineup(page, hasZones = false) {
  const names = (await page.texts(".slot-name")).filter((name) => name !== "Oversize");
  const lineup = store.boxes.filter((box) => names.includes(box.name));
  assert.deepEqual([names.length, lineup.length], [6, 6]);

  await page.click("Orders");
  await page.click("Download all as CSV");
  const download = await page.takeDownload("orders-by-box.csv");
  const rows = download.trim().split(/\r?\n/).slice(1).map(readRow);
  assert.deepEqual(rows.map((row) => row.id), store.orders.map((order) => order.id));
  assert(rows.every((row, i) => row.zone === (hasZones ? store.orders[i].zone : undefined)));
  rows.forEach((row, i) => checkRow(row, store.itemsOf(store.orders[i]), lineup));
  assert(rows.some((row) => row.box === "Oversize"));

  await page.click("Lineup");
  const dollars = Math.round(yearly(rows));
  assert.deepEqual(await page.texts("h1 em"), [`$${dollars.toLocaleString("en-US")} a year`]);
  await checkZones(page, rows, hasZones ? store.zones : []);
  return lineup;
}

function yearly(rows) {
  return (store.sum(rows.map((row) => row.cents)) * 365) / (30 * 100);
}

async function checkZones(page, rows, zones) {
  assert.deepEqual(await page.texts(".zones dt"), zones.map((zone) => `Zone ${zone}`));
  const figures = (await page.texts(".zones dd")).map((text) => Number(text.replace(/\D/g, "")));
  zones.forEach((zone, i) => {
    const own = rows.filter((row) => row.zone === zone);
    assert(Math.abs(figures[2 * i] - yearly(own)) <= 1 && figures[2 * i + 1] === own.length);
  });
}

// Reads a line such as: N7,"2 × P1, P5",B3,0.80,5.40,8
function readRow(line) {
  const pattern = /^(\w+),"?(.+?)"?,(\w+),[\d.]*,(\d+\.\d+)(?:,(\d))?$/;
  const [, id, contents, box, cost, zone] = line.match(pattern);
  const skus = contents.split(", ").flatMap((part) => {
    const [sku, count = 1] = part.split(" × ").reverse();
    return Array(Number(count)).fill(sku);
  });
  return { line, id, skus, box, cents: Math.round(cost * 100), zone: zone && Number(zone) };
}

function checkRow(row, items, lineup) {
  assert.deepEqual(row.skus.toSorted(), items.map((item) => item.sku).toSorted(), row.line);
  const possible = lineup.filter((box) => store.mightFit(items, box));
  if (row.box === "Oversize") {
    const [least, most] = store.oversizeRange(items, row.zone);
    assert(least <= row.cents && row.cents <= most, row.line);
    assert(items.length > 1 || possible.length === 0, row.line);
    return;
  }

  const box = possible.find((it) => it.name === row.box);
  assert(box && row.cents === store.costIn(items, box, row.zone), row.line);
  const isCheapest = possible.every((it) => row.cents <= store.costIn(items, it, row.zone));
  assert(items.length > 1 || isCheapest, row.line);
}

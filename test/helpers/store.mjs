// A made-up store of 10,000 orders and 100 boxes, which is the same on every run. Its sides are in
// whole inches, its weights in ounces and its prices in cents.
import { listOf } from "./lists.mjs";

let seed = 1;

function between(low, high) {
  seed = (seed * 48271) % 2147483647;
  return low + (seed % (high - low + 1));
}

const longestFirst = (sides) => sides.toSorted((a, b) => b - a);
const volume = (sides) => sides[0] * sides[1] * sides[2];
export const sum = (numbers) => numbers.reduce((a, b) => a + b, 0);

// The first is too long for any box.
const products = listOf(300, (i) => ({
  sku: `P${i}`,
  sides: longestFirst([i === 0 ? 60 : between(2, 12), between(2, 8), between(1, 5)]),
  ounces: between(1, 40),
}));

export const boxes = listOf(100, (i) => ({
  name: `B${i}`,
  sides: longestFirst([between(6, 24), between(5, 18), between(3, 14)]),
  cents: between(30, 250),
  ounces: between(2, 16),
}));

const rates = listOf(70, (i) => ({ pounds: i + 1, cents: 500 + 85 * i }));

export const zones = listOf(8, (i) => i + 2);
const centsAt = (rate, zone) => (zone ? 400 + 50 * zone + (45 + 20 * zone) * rate.pounds : rate.cents);

export const orders = listOf(10_000, (i) => ({
  id: `N${i}`,
  lines: listOf(between(1, 4), () => ({
    product: products[between(0, products.length - 1)],
    quantity: [1, 1, 1, 2, 3][between(0, 4)],
  })),
}));

for (const order of orders) order.zone = zones[between(0, zones.length - 1)];

const csv = (rows) => rows.map((cells) => cells.join(",")).join("\n");

// Every order's first line comes before any order's second, and so on.
export const pasted = (some) =>
  csv([
    ["order", "sku", "quantity", "zone"],
    ...[0, 1, 2, 3].flatMap((nth) =>
      some
        .filter(({ lines }) => nth < lines.length)
        .map(({ id, lines, zone }) => [id, lines[nth].product.sku, lines[nth].quantity, zone]),
    ),
  ]);

export const tables = {
  "Products": csv(products.map((it) => [it.sku, ...it.sides, `${it.ounces} oz`])),
  "Past orders": pasted(orders),
  "Box catalog": csv(boxes.map((it) => [it.name, ...it.sides, it.cents / 100, `${it.ounces} oz`])),
  "Carrier rates": csv(rates.map((it) => [it.pounds, it.cents / 100])),
};

export const zonedRates = csv([
  ["Weight Not Over", ...zones.map((zone) => `Zone ${zone}`)],
  ...rates.map((it) => [it.pounds, ...zones.map((zone) => centsAt(it, zone) / 100)]),
]);

export const itemsOf = (order) =>
  order.lines.flatMap(({ product, quantity }) => listOf(quantity, () => product));

// The rest is README.md's rules, with the settings that the page starts with.
const [padding, wall, divisor, fillerCents, oversizeCents] = [0.25, 0.13, 139, 90, 4500];

const padded = (item) => item.sides.map((side) => side + 2 * padding);
const emptySpace = (items, box) => volume(box.sides) - sum(items.map((it) => volume(padded(it))));

// For one item, this is exactly whether it fits.
export const mightFit = (items, box) =>
  emptySpace(items, box) >= 0 &&
  items.every((item) => padded(item).every((side, i) => side <= box.sides[i]));

// `zone` is undefined with the rates that have none.
export function costIn(items, box, zone) {
  const pounds = (sum(items.map((item) => item.ounces)) + box.ounces) / 16;
  const bulk = volume(box.sides.map((side) => Math.ceil(side + 2 * wall))) / divisor;
  const postage = centsAt(rates.find((rate) => rate.pounds >= Math.max(pounds, bulk)), zone);
  return box.cents + postage + Math.round((emptySpace(items, box) * fillerCents) / 1728);
}

// The least and the most that going oversize can cost. They're the same for one item.
export function oversizeRange(items, zone) {
  const costs = boxes.filter((box) => mightFit(items, box)).map((box) => costIn(items, box, zone));
  const most = Math.max(oversizeCents, ...costs);
  return [items.length === 1 ? most : oversizeCents, most];
}

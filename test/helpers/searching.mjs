// Runs a search on a page from browser.mjs.
import { until } from "./browser.mjs";

// Whether the page shows a lineup, and has nothing new to search.
export async function isSettled(page) {
  return (await page.texts("h1 em")).length === 1 && (await page.texts(".run-bar")).length === 0;
}

export async function search(page) {
  await page.click("Run the search");
  await until(() => isSettled(page));
}

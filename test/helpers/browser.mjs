// Opens the built site in Chromium, with its real clock and real workers.
import { spawn } from "node:child_process";
import { once } from "node:events";
import { existsSync, mkdtempSync, readFileSync } from "node:fs";
import { rm } from "node:fs/promises";
import { createServer } from "node:http";
import { tmpdir } from "node:os";
import { extname, join } from "node:path";
import { setTimeout as timer } from "node:timers/promises";

const contentTypes = {
  ".html": "text/html",
  ".js": "text/javascript",
  ".css": "text/css",
  ".wasm": "application/wasm",
};

const sleep = (seconds) => timer(seconds * 1000, null, { ref: false });

// Calls `use` with the page. Everything is stopped once that's over, or after `seconds`.
export async function withPage(seconds, use) {
  const server = createServer(serveFile).listen(Number(process.env.PORT ?? 0), "127.0.0.1");
  await once(server, "listening");
  const folder = mkdtempSync(join(tmpdir(), "lineup-"));
  const chromium = startChromium(folder);
  const closed = once(chromium, "close");
  try {
    await Promise.race([
      openPage(chromium, `http://127.0.0.1:${server.address().port}/`, folder).then(use),
      closed.then(() => Promise.reject(new Error("Chromium stopped."))),
      sleep(seconds).then(() => Promise.reject(new Error("Timed out."))),
    ]);
  } finally {
    server.close();

    // Closing its pipe lets Chromium end its helpers, which would go on writing if it were killed.
    chromium.stdio[3].end();
    await Promise.race([closed, sleep(10)]);
    chromium.kill("SIGKILL");
    await rm(folder, { recursive: true, force: true, maxRetries: 10 });
  }
}

function serveFile(request, response) {
  const path = new URL(request.url, "file:///").pathname;
  const file = join(process.env.SITE, path === "/" ? "index.html" : path);
  if (!existsSync(file)) return response.writeHead(404).end();
  response.writeHead(200, { "content-type": contentTypes[extname(file)] ?? "text/plain" });
  response.end(readFileSync(file));
}

function startChromium(folder) {
  const flags = ["--headless", "--remote-debugging-pipe", "--disable-background-networking"];

  // Chromium's own sandbox isn't available to root.
  if (process.getuid() === 0) flags.push("--no-sandbox");
  return spawn(process.env.CHROME_PATH || "chromium", [...flags, `--user-data-dir=${folder}`], {
    stdio: ["ignore", "ignore", "ignore", "pipe", "pipe"],
  });
}

// Returns a function that sends a DevTools command. Each message is JSON that ends in a zero byte.
function connect(chromium) {
  const waiting = [];
  let unread = "";
  chromium.stdio[4].setEncoding("utf8").on("data", (text) => {
    const messages = (unread + text).split("\0");
    unread = messages.pop();
    for (const message of messages.map((json) => JSON.parse(json))) waiting[message.id]?.(message);
  });

  return async (method, params, sessionId) => {
    const id = waiting.length;
    chromium.stdio[3].write(JSON.stringify({ id, method, params, sessionId }) + "\0");
    const { result, error } = await new Promise((resolve) => waiting.push(resolve));
    if (error) throw new Error(`${method}: ${error.message}`);
    return result;
  };
}

async function openPage(chromium, url, folder) {
  const send = connect(chromium);
  await send("Browser.setDownloadBehavior", { behavior: "allow", downloadPath: folder });
  const { targetId } = await send("Target.createTarget", { url: "about:blank" });
  const { sessionId } = await send("Target.attachToTarget", { targetId, flatten: true });
  await send("Page.navigate", { url }, sessionId);

  async function inPage(code, ...values) {
    const expression = `(${code})(...${JSON.stringify(values)})`;
    const params = { expression, returnByValue: true, awaitPromise: true, userGesture: true };
    const { result, exceptionDetails } = await send("Runtime.evaluate", params, sessionId);
    if (exceptionDetails) throw new Error(result.description);
    return result.value;
  }

  const drawn = () =>
    inPage(() => new Promise((go) => requestAnimationFrame(() => setTimeout(go))));
  const texts = (selector) =>
    inPage((it) => [...document.querySelectorAll(it)].map((found) => found.textContent), selector);

  async function click(label) {
    await until(() => inPage(clickButton, label));
    await drawn();
  }

  async function fill(label, text) {
    await until(() => inPage(fillField, label, text));
    await drawn();
  }

  async function set(label, text) {
    await until(() => inPage(changeSetting, label, text));
    await drawn();
  }

  async function takeDownload(name) {
    const file = join(folder, name);
    await until(() => existsSync(file) && readFileSync(file).length > 0);
    const text = readFileSync(file, "utf8");
    await rm(file);
    return text;
  }

  return { texts, click, fill, set, takeDownload };
}

export async function until(isDone) {
  while (!(await isDone())) await sleep(0.05);
}

// These run in the page, and return false if their target isn't there yet.
function clickButton(label) {
  const button = [...document.querySelectorAll("button")].find(
    (it) => (it.ariaLabel ?? it.textContent) === label,
  );
  button?.click();
  return button !== undefined;
}

function fillField(label, text) {
  const field = document.querySelector(`textarea[aria-label="${label}"]`);
  if (!field) return false;
  field.value = text;
  field.dispatchEvent(new InputEvent("input", { bubbles: true }));
  return true;
}

function changeSetting(label, text) {
  const field = [...document.querySelectorAll("label")].find((it) => it.textContent === label)?.control;
  if (!field) return false;
  field.value = text;
  for (const name of ["input", "change"]) field.dispatchEvent(new Event(name, { bubbles: true }));
  return true;
}

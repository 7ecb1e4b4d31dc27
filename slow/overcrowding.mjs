#!/usr/bin/env node
// Times the built page in Chromium, and fails if overcrowded menus more than double any step.
// Run `stet build` first, on a machine that's otherwise idle.
import { spawn } from "node:child_process";
import { once } from "node:events";
import { mkdtemp, readFile, rm } from "node:fs/promises";
import { createServer } from "node:http";
import { tmpdir } from "node:os";
import { extname, join } from "node:path";

const site = process.env.SITE ?? "site/tmp/site";
const types = { ".html": "text/html", ".js": "text/javascript", ".css": "text/css" };
const server = createServer(async (request, response) => {
  const path = new URL(request.url, "http://localhost").pathname.replace(/\/$/, "/index.html");
  const body = await readFile(join(site, path)).catch(() => null);
  response.writeHead(body ? 200 : 404, { "content-type": types[extname(path)] ?? "" }).end(body);
});
await once(server.listen(0, "127.0.0.1"), "listening");

const profile = await mkdtemp(join(tmpdir(), "overcrowding-"));
const chromium = spawn(
  process.env.CHROME_PATH ?? "chromium",
  ["--headless", "--no-sandbox", "--remote-debugging-pipe", "--window-size=1440,900", `--user-data-dir=${profile}`],
  { stdio: ["ignore", "ignore", "ignore", "pipe", "pipe"], timeout: 30 * 60_000 },
);

const waiting = new Map();
let unread = "", lastId = 0;
chromium.stdio[4].setEncoding("utf8").on("data", (text) => {
  const messages = (unread + text).split("\0");
  unread = messages.pop();
  for (const message of messages.map((it) => JSON.parse(it))) waiting.get(message.id ?? message.method)?.(message);
});

const hear = (key) => new Promise((resolve) => waiting.set(key, resolve));

async function send(method, params, sessionId) {
  chromium.stdio[3].write(JSON.stringify({ id: ++lastId, method, params, sessionId }) + "\0");
  const { result, error } = await hear(lastId);
  if (error || result.exceptionDetails) throw new Error(JSON.stringify(error ?? result.exceptionDetails));
  return result;
}

const { targetId } = await send("Target.createTarget", { url: "about:blank" });
const { sessionId } = await send("Target.attachToTarget", { targetId, flatten: true });
await send("Page.enable", {}, sessionId);

// Runs code in the page, and returns the seconds until what it changed has been drawn.
async function step(code) {
  const start = performance.now();
  const expression = `(async () => {
    const find = (selector) => document.querySelector(selector);
    const press = (text) => [...document.querySelectorAll("button, [role=menuitem]")]
      .find((it) => it.textContent.trim() == text).click();
    const type = (field, value) => Object.assign(field, { value }).dispatchEvent(new Event("input", { bubbles: true }));
    const drawn = () => new Promise((resolve) => requestAnimationFrame(() => setTimeout(resolve)));
    ${code};
    await drawn();
  })()`;
  await send("Runtime.evaluate", { expression, awaitPromise: true }, sessionId);
  return (performance.now() - start) / 1000;
}

async function reload() {
  const start = performance.now();
  const loaded = hear("Page.loadEventFired");
  await send("Page.navigate", { url: `http://127.0.0.1:${server.address().port}/` }, sessionId);
  await loaded;
  await step(`while (!find(".figures")) await drawn()`);
  return (performance.now() - start) / 1000;
}

async function addCommand() {
  await step(`type(find(".add input"), "Quit")`);
  return step(`find(".add").requestSubmit()`);
}

// Twelve menus of twelve submenus, in six languages. The first `crowded` submenus are a letter short.
function outline(crowded) {
  const lines = ["English | Deutsch | Français | Español | Italiano | Polski"];
  for (const menu of "ABCDEFGHIJKL") {
    lines.push(`Menu ${menu}`);
    for (const group of "ABCDEFGHIJKL") {
      const tools = `Pen Pencil Line Spline Ellipse Lasso Slice Clone Pan ${crowded-- > 0 ? "Lens" : "Zoom"}`;
      lines.push(`  Group ${group}`, ...tools.split(" ").map((tool) => `    ${tool}`));
    }
  }
  return lines.join("\n");
}

async function timeSteps(crowded) {
  await step(`localStorage.clear()`);
  await reload();
  await step(`press("Design"); await drawn(); press("Paste an outline…")`);
  await step(`type(find("textarea"), ${JSON.stringify(outline(crowded))})`);
  const load = await step(`press("Replace the menus")`);
  const add = await addCommand();
  await step(`find(".line").click()`);
  const close = await step(`find('.inspector [aria-label="Close"]').click()`);
  await step(`if (document.querySelectorAll(".crowded").length != ${crowded}) throw "a menu isn't listed"`);
  return { load, add, close, reload: await reload() };
}

async function bestOfThree(crowded) {
  const best = await timeSteps(crowded);
  for (const again of [await timeSteps(crowded), await timeSteps(crowded)]) {
    for (const name in best) best[name] = Math.min(best[name], again[name]);
  }
  console.log(`${crowded} overcrowded:`, Object.entries(best).map(([name, it]) => `${name} ${it.toFixed(2)} s`).join(", "));
  return best;
}

// One menu of 50 made-up commands in six languages, of which three in five depend on a switch.
function longMenu(seed) {
  const below = (limit) => (seed = (seed * 48271) % 2147483647) % limit;
  const letters = "eeeeeetttttaaaaooooiiiinnnnsssrrrhhlllddccuummfpgwybvkxjqz";
  const word = () => Array.from({ length: 4 + below(9) }, () => letters[below(letters.length)]).join("");
  const named = (id) => ({ id, name: `No. ${id}` });
  const languages = [0, 1, 2, 3, 4, 5].map(named);
  const switches = [10, 20].map((id) => ({ ...named(id), states: [id + 1, id + 2, id + 3].map(named) }));
  const items = [{ id: 30, kind: "menu" }];
  for (let id = 31; id <= 80; id++) {
    const chosen = switches[below(2)].id;
    const condition = below(5) < 3 ? { switch: chosen, states: [chosen + 1 + below(3)] } : undefined;
    items.push({ id, parent: 30, kind: "command", uses: below(5000), condition });
  }
  const labels = items.flatMap((item) => languages.map((it) => [{ item: item.id, language: it.id }, word()]));
  return JSON.stringify({ draft: { languages, switches, items, labels, next_id: 81 } });
}

// README.md gives these times, which have no limit.
async function timeLongMenus() {
  for (const seed of [1, 2, 3, 4, 5]) {
    await step(`localStorage.setItem("design", ${JSON.stringify(longMenu(seed))})`);
    await reload();
    const before = await addCommand();
    await step(`press("Ship release 1"); await drawn(); press("Ship it")`);
    const after = await addCommand();
    console.log(`Long menu ${seed}: add ${before.toFixed(2)} s, and after a release ${after.toFixed(2)} s`);
  }
}

// Drawing 144 menus in two lists takes a few frames, which can double a step that takes only one.
const drawingSeconds = 0.1;

try {
  await reload();
  const plain = await bestOfThree(0);
  for (const crowded of [2, 12, 144]) {
    const times = await bestOfThree(crowded);
    for (const name of Object.keys(times).filter((name) => times[name] > plain[name] + Math.max(plain[name], drawingSeconds))) {
      console.log(`  Too slow: ${name} takes more than twice as long.`);
      process.exitCode = 1;
    }
  }
  await timeLongMenus();
} finally {
  chromium.kill();
  await once(chromium, "exit");
  server.close();
  await rm(profile, { recursive: true, force: true, maxRetries: 5 });
}

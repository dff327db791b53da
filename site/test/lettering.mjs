#!/usr/bin/env node
// Draws boards of many shapes in Chromium, and measures every letter on every screen. It's a
// script because a page test can't ask for the size of type, or for where one letter is.
import { spawn } from "node:child_process";
import { once } from "node:events";
import { mkdtempSync, readFileSync, rmSync } from "node:fs";
import { createServer } from "node:http";
import { tmpdir } from "node:os";
import { extname, join } from "node:path";

const shapes = [[10, 12], [10, 11], [10, 10], [9, 9], [8, 8], [10, 1], [5, 6], [3, 12], [2, 2]];
const windows = [{ width: 1366, height: 850, leastType: 8 }, { width: 390, height: 800, leastType: 0 }];
const paints = "yellow green blue pink orange purple teal red lime brown indigo gray".split(" ");

const hardWords = [
  "uncomfortable", "WWWWWWWWWWWWWWWW", "I need the bathroom", "want", "misunderstanding", "I",
  "mmmmmmmmmmmmmmmm", "HOMEWORK", "WARM MILK NOW", "my tummy hurts a lot", "great-grandmother's",
  "T RPWGTPK GKLTDBAE", "a hamburger bun", "Überraschungsei", "достопримечать",
  "I would like something different to eat", "pneumonoultramicroscopicsilicovolcanoconiosis",
];

let seed = 1;
const below = (n) => (seed = (seed * 48271) % 2147483647) % n;

// Up to 16 letters, which are sometimes capitals, and sometimes several words.
function drawnWord() {
  const letter = () => "abcdefghijklmnopqrstuvwxyz"[below(26)] + (below(9) === 0 ? " " : "");
  const word = Array.from({ length: 1 + below(16) }, letter).join("").trim();
  return below(4) === 0 ? word.toUpperCase() : word;
}

// Unless the board is all one group, no neighbors share one, and so every square has a number.
function planFor(rows, columns, picture, isOneGroup) {
  const words = new Map(hardWords.map((word) => [word.toLowerCase(), word]));
  while (words.size < rows * columns) {
    const word = drawnWord();
    words.set(word.toLowerCase(), word);
  }

  const squares = [...words.values()].slice(0, rows * columns).map((text) => ({ text, picture }));
  const painted = squares.map((_, at) => paints[isOneGroup ? 0 : (Math.floor(at / columns) + (at % columns)) % 12]);
  return { board: { grid: { columns, squares }, paints: painted, order: [...new Set(painted)] }, phrases: "" };
}

// This runs in the page, and returns what's wrong there.
async function inspect(screen, wordCount, leastType) {
  const tab = () => [...document.querySelectorAll("[role=tab]")].find((each) => each.textContent === screen);
  while (tab()?.ariaSelected !== "true") {
    tab()?.click();
    await new Promise((resolve) => setTimeout(resolve, 10));
  }

  const numbers = [...document.querySelectorAll("main .board .turn")].map((each) => each.getBoundingClientRect());
  const words = document.querySelectorAll("main .word");
  const faults = new Set(words.length === wordCount && numbers.length > 0 ? [] : ["the board isn't drawn"]);
  for (const word of words) {
    const text = word.textContent;
    const size = parseFloat(getComputedStyle(word).fontSize);
    const tile = word.closest(".tile").getBoundingClientRect();
    if (text.match(/\p{L}/gu).length <= 16 && size < leastType) faults.add(`“${text}” is in type of ${size}px`);

    for (const { index } of text.matchAll(/\S/g)) {
      const range = new Range();
      range.setStart(word.firstChild, index);
      range.setEnd(word.firstChild, index + 1);
      const { left, right, y, height } = range.getBoundingClientRect();
      const [top, bottom] = [y + (height - size) / 2, y + (height + size) / 2];

      // A line of text is placed to the nearest pixel.
      const slack = 0.5;
      if (Math.max(tile.left - left, right - tile.right, tile.top - top, bottom - tile.bottom) > slack) {
        faults.add(`“${text}” is cut off`);
      }

      if (numbers.some((n) => Math.min(n.right - left, right - n.left, n.bottom - top, bottom - n.top) > slack)) {
        faults.add(`“${text}” is under a number`);
      }
    }
  }

  return [...faults];
}

function serveSite() {
  const types = { ".html": "text/html", ".js": "text/javascript", ".css": "text/css" };
  return createServer((request, response) => {
    const { pathname } = new URL(request.url, "http://site");
    const file = join(process.env.SITE, pathname === "/" ? "index.html" : pathname);
    try {
      response.setHeader("content-type", types[extname(file)] ?? "application/octet-stream").end(readFileSync(file));
    } catch {
      response.writeHead(404).end();
    }
  }).listen(0, "127.0.0.1");
}

// Returns a function that sends Chromium a command of its DevTools protocol, and awaits the answer.
function connectTo(chromium) {
  const waiting = [];
  let unread = "";
  chromium.stdio[4].setEncoding("utf8").on("data", (chunk) => {
    const messages = (unread + chunk).split("\0");
    unread = messages.pop();
    for (const message of messages.map((each) => JSON.parse(each))) waiting[message.id]?.(message);
  });

  return async (method, params, sessionId) => {
    const { result, error } = await new Promise((resolve) => {
      chromium.stdio[3].write(JSON.stringify({ id: waiting.push(resolve) - 1, method, params, sessionId }) + "\0");
    });
    if (error || result.exceptionDetails) throw new Error(`${method}: ${JSON.stringify(error ?? result)}`);
    return result;
  };
}

async function faultsOf(send, plan) {
  const { targetId } = await send("Target.createTarget", { url: "about:blank" });
  const { sessionId } = await send("Target.attachToTarget", { targetId, flatten: true });
  const source = `localStorage.setItem("plan", ${JSON.stringify(JSON.stringify(plan))})`;
  await send("Page.enable", {}, sessionId);
  await send("Page.addScriptToEvaluateOnNewDocument", { source }, sessionId);
  await send("Page.navigate", { url: `http://127.0.0.1:${server.address().port}/` }, sessionId);

  const faults = [];
  for (const { width, height, leastType } of windows) {
    await send("Emulation.setDeviceMetricsOverride", { width, height, deviceScaleFactor: 1, mobile: false }, sessionId);
    for (const screen of ["Plan", "Try it", "Print"]) {
      const expression = `(${inspect})("${screen}", ${plan.board.paints.length}, ${leastType})`;
      const { result } = await send("Runtime.evaluate", { expression, awaitPromise: true, returnByValue: true }, sessionId);
      faults.push(...result.value.map((fault) => `${width} wide, on ${screen}: ${fault}`));
    }
  }

  await send("Target.closeTarget", { targetId });
  return faults;
}

const server = serveSite();
await once(server, "listening");
const profile = mkdtempSync(join(tmpdir(), "lettering-"));

// It only opens this site, and its own sandbox can't start in a container.
const flags = ["--headless", "--no-sandbox", "--remote-debugging-pipe", `--user-data-dir=${profile}`];
const chromium = spawn(process.env.CHROME_PATH ?? process.env.CHROME ?? "chromium", flags, {
  stdio: ["ignore", "ignore", "ignore", "pipe", "pipe"],
  timeout: 300_000,
});

const ended = once(chromium, "exit").then(() => server.close());
const send = connectTo(chromium);
const faults = [];
for (const [rows, columns] of shapes) {
  for (const picture of ["", "🍎"]) {
    for (const isOneGroup of [false, true]) {
      const found = await faultsOf(send, planFor(rows, columns, picture, isOneGroup));
      faults.push(...found.map((fault) => `${rows} rows of ${columns}${picture}, ${fault}`));
    }
  }
}

await send("Browser.close");
await ended;
rmSync(profile, { recursive: true, maxRetries: 5 });
console.log([...faults.slice(0, 40), `${faults.length} faults`].join("\n"));
process.exitCode = faults.length === 0 ? 0 : 1;

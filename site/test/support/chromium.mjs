// Opens the built site in Chromium, for the scripts that measure what it draws.
import { spawn } from "node:child_process";
import { once } from "node:events";
import { mkdtempSync, readFileSync, rmSync } from "node:fs";
import { createServer } from "node:http";
import { tmpdir } from "node:os";
import { extname, join } from "node:path";

function serveSite() {
  const types = { ".html": "text/html", ".js": "text/javascript", ".css": "text/css" };
  return createServer((request, response) => {
    const { pathname } = new URL(request.url, "http://site");
    const file = join(process.env.SITE, pathname === "/" ? "index.html" : pathname);
    try {
      response.setHeader("content-type", types[extname(file)] ?? "application/octet-stream").end(readFileSync(file));
    } catch {
      response.writeHead(404).end();
    }
  }).listen(0, "127.0.0.1");
}

// Returns a function that sends Chromium a command of its DevTools protocol, and awaits the answer.
function connectTo(chromium) {
  const waiting = [];
  let unread = "";
  chromium.stdio[4].setEncoding("utf8").on("data", (chunk) => {
    const messages = (unread + chunk).split("\0");
    unread = messages.pop();
    for (const message of messages.map((each) => JSON.parse(each))) waiting[message.id]?.(message);
  });

  return async (method, params, sessionId) => {
    const { result, error } = await new Promise((resolve) => {
      chromium.stdio[3].write(JSON.stringify({ id: waiting.push(resolve) - 1, method, params, sessionId }) + "\0");
    });
    if (error || result.exceptionDetails) throw new Error(`${method}: ${JSON.stringify(error ?? result)}`);
    return result;
  };
}

const server = serveSite();
await once(server, "listening");
const profile = mkdtempSync(join(tmpdir(), "planner-"));

// It only opens this site, and its own sandbox can't start in a container.
const flags = ["--headless", "--no-sandbox", "--remote-debugging-pipe", `--user-data-dir=${profile}`];
const chromium = spawn(process.env.CHROME_PATH ?? process.env.CHROME ?? "chromium", flags, {
  stdio: ["ignore", "ignore", "ignore", "pipe", "pipe"],
  timeout: 300_000,
});

const ended = once(chromium, "exit").then(() => server.close());
const send = connectTo(chromium);

// Opens a tab that has this plan saved. `run` calls a function in its page, and awaits the answer.
export async function openTab(plan) {
  const { targetId } = await send("Target.createTarget", { url: "about:blank" });
  const { sessionId } = await send("Target.attachToTarget", { targetId, flatten: true });
  const source = `localStorage.setItem("plan", ${JSON.stringify(JSON.stringify(plan))})`;
  await send("Page.enable", {}, sessionId);
  await send("Page.addScriptToEvaluateOnNewDocument", { source }, sessionId);
  await send("Page.navigate", { url: `http://127.0.0.1:${server.address().port}/` }, sessionId);

  async function run(inPage, ...values) {
    const expression = `(${inPage})(...${JSON.stringify(values)})`;
    const { result } = await send("Runtime.evaluate", { expression, awaitPromise: true, returnByValue: true }, sessionId);
    return result.value;
  }

  return {
    run,
    show: (screen) => run(showScreen, screen),
    send: (method, params) => send(method, params, sessionId),
    close: () => send("Target.closeTarget", { targetId }),
  };
}

async function showScreen(screen) {
  const tab = () => [...document.querySelectorAll("[role=tab]")].find((each) => each.textContent === screen);
  while (tab()?.ariaSelected !== "true") {
    tab()?.click();
    await new Promise((resolve) => setTimeout(resolve, 10));
  }
}

// Closes Chromium, and fails the script if it found any faults.
export async function finish(faults) {
  await send("Browser.close");
  await ended;
  rmSync(profile, { recursive: true, maxRetries: 5 });
  console.log([...faults.slice(0, 40), `${faults.length} faults`].join("\n"));
  process.exitCode = faults.length === 0 ? 0 : 1;
}

// Opens the built site in Chromium, for the scripts that need what a page test can't see.
import { spawn } from "node:child_process";
import { once } from "node:events";
import { mkdtempSync, readFileSync } from "node:fs";
import { rm } from "node:fs/promises";
import { createServer } from "node:http";
import { tmpdir } from "node:os";
import { extname, join } from "node:path";
import { setTimeout as sleep } from "node:timers/promises";

const types = { ".html": "text/html", ".js": "text/javascript", ".css": "text/css" };

function serve(request, response) {
  const file = join(process.env.SITE, request.url == "/" ? "index.html" : request.url);
  try {
    const body = readFileSync(file);
    response.writeHead(200, { "content-type": types[extname(file)] ?? "" }).end(body);
  } catch {
    response.writeHead(404).end();
  }
}

// Chromium's debugging protocol is JSON, with a zero byte after each message.
function connect(chromium) {
  const waiting = new Map();
  let unread = "";
  chromium.stdio[4].setEncoding("utf8").on("data", (text) => {
    const messages = (unread + text).split("\0");
    unread = messages.pop();
    for (const message of messages.map((it) => JSON.parse(it))) waiting.get(message.id)?.(message);
  });

  return async (method, params, sessionId) => {
    const id = waiting.size + 1;
    chromium.stdio[3].write(JSON.stringify({ id, method, params, sessionId }) + "\0");
    const { result, error } = await new Promise((resolve) => waiting.set(id, resolve));
    if (error) throw new Error(`${method}: ${error.message}`);
    return result;
  };
}

async function openTab(call, site) {
  const { targetId } = await call("Target.createTarget", { url: "about:blank" });
  const { sessionId } = await call("Target.attachToTarget", { targetId, flatten: true });
  const send = (method, params) => call(method, params, sessionId);

  // Calls `code` in the page, where it sees only its arguments.
  async function run(code, ...args) {
    const expression = `(${code})(...${JSON.stringify(args)})`;
    const reply = await send("Runtime.evaluate", { expression, awaitPromise: true, returnByValue: true });
    if (reply.exceptionDetails) throw new Error(reply.result.description);
    return reply.result.value;
  }

  const has = (selector) => run((it) => document.querySelector(it) != null, selector);
  const waitFor = async (selector) => { while (!(await has(selector))) await sleep(20); };
  const click = (selector) => run((it) => document.querySelector(it).click(), selector);

  // A navigation that starts before the last one has ended may never be answered.
  async function visit(fragment = "") {
    await send("Page.navigate", { url: "about:blank" });
    while (!(await run(() => location.href == "about:blank" && document.readyState == "complete"))) await sleep(20);
    await send("Page.navigate", { url: site + fragment });
    await waitFor(".bill");
  }

  return { send, run, has, waitFor, click, visit };
}

export async function withTab(steps) {
  const server = createServer(serve).listen(0, "127.0.0.1");
  await once(server, "listening");
  const profile = mkdtempSync(join(tmpdir(), "prince-"));
  const flags = ["--headless", "--no-sandbox", "--remote-debugging-pipe", "--window-size=1280,900"];
  const chromium = spawn(
    process.env.CHROME ?? process.env.CHROME_PATH ?? "chromium",
    [...flags, "--enable-precise-memory-info", `--user-data-dir=${profile}`],
    { stdio: ["ignore", "ignore", "ignore", "pipe", "pipe"], timeout: 300_000 },
  );

  const ended = once(chromium, "close");
  try {
    const played = openTab(connect(chromium), `http://127.0.0.1:${server.address().port}/`).then(steps);
    await Promise.race([played, ended.then(() => Promise.reject(new Error("Chromium has stopped")))]);
  } finally {
    chromium.kill();
    await ended;
    server.close();

    // Chromium's helpers can go on writing for a moment, and a folder that's left does no harm.
    await rm(profile, { recursive: true, maxRetries: 10 }).catch(() => {});
  }
}

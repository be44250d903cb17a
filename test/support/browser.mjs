// Serves the built site, and drives Chromium for the scripts.
import { spawn, spawnSync } from "node:child_process";
import { mkdtempSync, readFileSync, rmSync, writeFileSync } from "node:fs";
import { createServer } from "node:http";
import { tmpdir } from "node:os";
import { extname, join } from "node:path";
import { pageOf } from "./page.mjs";

const types = { ".html": "text/html", ".js": "text/javascript", ".wasm": "application/wasm" };
const chromium = process.env.CHROME_PATH ?? "chromium";

// Runs `script` with a fresh Chromium, and then shuts that down. `patience` is how many milliseconds
// a page may take to show something, and leaves room for a slow machine that's running other tests.
// The site is served without any file whose path `isWithheld`.
export async function withBrowser({ flags = [], patience = 25_000, isWithheld = () => false }, script) {
  if (spawnSync(chromium, ["--version"]).error) {
    writeFileSync(process.env.SKIP_FILE, "Chromium isn't installed.");
    return;
  }

  const server = await serveSite(isWithheld);
  let workers = 0;
  const { call, shutDown } = launch(flags, ({ method, params }) => {
    if (method === "Target.targetCreated" && params.targetInfo.type === "worker") workers++;
  });

  // Opens a page for as long as `steps` takes.
  async function visit(path, steps) {
    const url = `http://127.0.0.1:${server.address().port}${path}`;
    const { targetId } = await call("Target.createTarget", { url });
    const { sessionId } = await call("Target.attachToTarget", { targetId, flatten: true });
    await steps(pageOf(path, patience, (method, params) => call(method, params, sessionId)));
    await call("Target.closeTarget", { targetId });
  }

  try {
    await call("Target.setDiscoverTargets", { discover: true });
    await script({ visit, workersStarted: () => workers });
  } finally {
    await shutDown();
    server.close();
  }
}

async function serveSite(isWithheld) {
  const server = createServer((request, response) => {
    const { pathname } = new URL(request.url, "http://localhost");
    if (isWithheld(pathname)) return response.writeHead(404).end();
    const file = join(process.env.SITE, pathname === "/" ? "index.html" : pathname);
    try {
      const body = readFileSync(file);
      response.writeHead(200, { "content-type": types[extname(file)] ?? "text/plain" }).end(body);
    } catch {
      response.writeHead(404).end();
    }
  });
  await new Promise((resolve) => server.listen(0, "127.0.0.1", resolve));
  return server;
}

function launch(flags, onEvent) {
  const profile = mkdtempSync(join(tmpdir(), "impossible-"));
  const browser = spawn(
    chromium,
    ["--headless", "--no-sandbox", "--remote-debugging-pipe", `--user-data-dir=${profile}`, ...flags],
    { stdio: ["ignore", "ignore", "ignore", "pipe", "pipe"] },
  );
  const exited = new Promise((resolve) => browser.on("exit", resolve));

  // Chromium's protocol is JSON messages, each of which ends with a zero byte.
  const waiting = [];
  let unread = "";
  browser.stdio[4].on("data", (chunk) => {
    const messages = (unread + chunk).split("\0");
    unread = messages.pop();
    for (const message of messages.map((text) => JSON.parse(text))) {
      if (message.id === undefined) onEvent(message);
      else waiting[message.id](message.result);
    }
  });

  function call(method, params = {}, sessionId = undefined) {
    return new Promise((resolve) => {
      const id = waiting.push(resolve) - 1;
      browser.stdio[3].write(JSON.stringify({ id, method, params, sessionId }) + "\0");
    });
  }

  async function shutDown() {
    call("Browser.close");
    await exited;
    rmSync(profile, { recursive: true, force: true, maxRetries: 5 });
  }

  return { call, shutDown };
}

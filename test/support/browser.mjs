// Serves the built site, and drives Chromium for the scripts.
import { spawn, spawnSync } from "node:child_process";
import { mkdtempSync, readFileSync, rmSync, writeFileSync } from "node:fs";
import { createServer } from "node:http";
import { tmpdir } from "node:os";
import { extname, join } from "node:path";

const types = { ".html": "text/html", ".js": "text/javascript", ".wasm": "application/wasm" };
const chromium = process.env.CHROME_PATH ?? "chromium";

if (spawnSync(chromium, ["--version"]).error) {
  writeFileSync(process.env.SKIP_FILE, "Chromium isn't installed.");
  process.exit(0);
}

const server = createServer((request, response) => {
  const { pathname } = new URL(request.url, "http://localhost");
  const file = join(process.env.SITE, pathname === "/" ? "index.html" : pathname);
  try {
    const body = readFileSync(file);
    response.writeHead(200, { "content-type": types[extname(file)] ?? "text/plain" }).end(body);
  } catch {
    response.writeHead(404).end();
  }
});
await new Promise((resolve) => server.listen(0, "127.0.0.1", resolve));

const profile = mkdtempSync(join(tmpdir(), "impossible-"));
const flags = ["--headless", "--no-sandbox", "--remote-debugging-pipe", `--user-data-dir=${profile}`];
if (process.env.JS_FLAGS) flags.push(`--js-flags=${process.env.JS_FLAGS}`);
const browser = spawn(chromium, flags, { stdio: ["ignore", "ignore", "ignore", "pipe", "pipe"] });
const exited = new Promise((resolve) => browser.on("exit", resolve));

// Chromium's protocol is JSON messages, each of which ends with a zero byte.
const waiting = [];
let unread = "";
export let workers = 0;
browser.stdio[4].on("data", (chunk) => {
  const messages = (unread + chunk).split("\0");
  unread = messages.pop();
  for (const message of messages.map((text) => JSON.parse(text))) {
    if (message.id !== undefined) waiting[message.id](message.result);
    if (message.method === "Target.targetCreated" && message.params.targetInfo.type === "worker") workers++;
  }
});

export function call(method, params = {}, sessionId = undefined) {
  return new Promise((resolve) => {
    const id = waiting.push(resolve) - 1;
    browser.stdio[3].write(JSON.stringify({ id, method, params, sessionId }) + "\0");
  });
}

export async function open(path) {
  const url = `http://127.0.0.1:${server.address().port}${path}`;
  const { targetId } = await call("Target.createTarget", { url });
  const { sessionId } = await call("Target.attachToTarget", { targetId, flatten: true });
  return { targetId, sessionId };
}

export async function shutDown() {
  call("Browser.close");
  await exited;
  server.close();
  rmSync(profile, { recursive: true, force: true, maxRetries: 5 });
}

#!/usr/bin/env node
// Plays the built site in a Chromium that, like a hardened browser, has no JIT and no WebAssembly.
import { deepEqual } from "node:assert/strict";
import { readdirSync } from "node:fs";
import { setTimeout as sleep } from "node:timers/promises";

process.env.JS_FLAGS = "--jitless";
const { call, open, shutDown } = await import("./support/browser.mjs");

async function visit(path, steps) {
  const { targetId, sessionId } = await open(path);
  const evaluate = async (expression) =>
    (await call("Runtime.evaluate", { expression, returnByValue: true }, sessionId))?.result.value;
  const all = (selector) => `[...document.querySelectorAll(${JSON.stringify(selector)})]`;

  // Waits for something to match. The limit leaves room for a slow machine that's running other tests.
  async function texts(selector) {
    const started = Date.now();
    while (!(await evaluate(`${all(selector)}.length`))) {
      if (Date.now() - started > 60_000) throw new Error(`At ${path}, ${selector} never appeared.`);
      await sleep(50);
    }

    return evaluate(`${all(selector)}.map((it) => it.textContent)`);
  }

  async function press(name) {
    const position = (await texts("button")).indexOf(name);
    if (position < 0) throw new Error(`At ${path}, there's no ${name}.`);
    await evaluate(`${all("button")}[${position}].click()`);
  }

  await steps({ texts, press });
  deepEqual(await evaluate("typeof WebAssembly"), "undefined");
  await call("Target.closeTarget", { targetId });
}

try {
  // Whichever screen needed it, a hardened browser couldn't run it.
  const files = readdirSync(process.env.SITE, { recursive: true });
  deepEqual(files.filter((file) => file.endsWith(".wasm")), []);

  for (const [path, selector, count] of [
    ["/", ".target", 16],
    ["/index.html?proposition=24", ".target", 25],
    ["/?book=I&exercise=1", ".citation", 8],
    ["/?book=II&exercise=1", ".citation", 11],
    ["/index.html?book=III&exercise=2", ".citation", 12],
    ["/?proposition=25", ".interlude h2", 1],
  ]) {
    await visit(path, async ({ texts }) => deepEqual((await texts(selector)).length, count));
  }

  await visit("/?proposition=1", async ({ texts, press }) => {
    for (const name of ["B1 + B2 = 3", "A1 < A2", "A2 < B2", "These can't all be true"]) await press(name);
    deepEqual(await texts(".credit"), ["Extra credit. Not one of your clues can be dropped."]);
    deepEqual(await texts(".absurd"), ["Which is absurd. ∎"]);
  });

  await visit("/?book=IV&exercise=1", async ({ texts }) => {
    const clues = await texts(".citation");
    deepEqual([clues.length, clues[0], clues.at(-1)], [15, "A1 + B1 = 7", "D4 < C4"]);
  });
} finally {
  await shutDown();
}

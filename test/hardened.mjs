#!/usr/bin/env node
// Plays the built site in a Chromium that, like a hardened browser, has no JIT and no WebAssembly.
import { deepEqual, equal } from "node:assert/strict";
import { readdirSync } from "node:fs";
import { withBrowser } from "./support/browser.mjs";

// Turning off the JIT turns off WebAssembly too, and makes composing an exercise much slower.
await withBrowser({ flags: ["--js-flags=--jitless"], patience: 60_000 }, async ({ visit }) => {
  const visitHardened = (path, steps) =>
    visit(path, async (page) => {
      await steps(page);
      equal(await page.evaluate(() => typeof WebAssembly), "undefined");
    });

  // Whichever screen needed it, a hardened browser couldn't run it.
  const files = readdirSync(process.env.SITE, { recursive: true });
  deepEqual(files.filter((file) => file.endsWith(".wasm")), []);

  for (const [path, selector, count] of [
    ["/", ".target", 16],
    ["/index.html?proposition=24", ".target", 25],
    ["/?book=I&exercise=1", ".citation", 8],
    ["/?book=II&exercise=1", ".citation", 11],
    ["/index.html?book=III&exercise=2", ".citation", 12],
    ["/?proposition=25", ".interlude h2", 1],
  ]) {
    await visitHardened(path, async (page) => equal((await page.waitFor(selector)).length, count));
  }

  await visitHardened("/?proposition=1", async (page) => {
    await page.pressNamed("B1 + B2 = 3", "A1 < A2", "A2 < B2", "These can't all be true");
    deepEqual(await page.waitFor(".credit"), ["Extra credit. Not one of your clues can be dropped."]);
    deepEqual(await page.waitFor(".absurd"), ["Which is absurd. ∎"]);
  });

  await visitHardened("/?book=IV&exercise=1", async (page) => {
    const clues = await page.waitFor(".citation");
    deepEqual([clues.length, clues[0], clues.at(-1)], [15, "A1 + B1 = 7", "D4 < C4"]);
  });
});

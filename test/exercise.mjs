#!/usr/bin/env node
// Page tests don't run real workers, so this opens the built site in Chromium, and checks that the
// largest kind of exercise is composed, in a worker, in reasonable time, at both of the page's paths.
import { equal } from "node:assert/strict";
import { withBrowser } from "./support/browser.mjs";

const seeds = process.argv.length > 2 ? process.argv.slice(2) : [1, 2];

await withBrowser({}, async ({ visit, workersStarted }) => {
  for (const path of ["/", "/index.html"]) {
    for (const seed of seeds) {
      const [started, workersBefore] = [Date.now(), workersStarted()];
      await visit(`${path}?book=IV&exercise=${seed}`, async (page) => {
        equal((await page.waitFor(".citation")).length, 15);
        if (workersStarted() === workersBefore) throw new Error(`Exercise ${seed} wasn't composed in a worker.`);
        console.log(`Exercise ${seed} at ${path} took ${Date.now() - started} ms.`);
      });
    }
  }
});

#!/usr/bin/env node
// Page tests don't run real workers, so this opens the built site in Chromium, and checks that the
// largest kind of exercise is composed, in a worker, in reasonable time, at both of the page's paths.
import { setTimeout as sleep } from "node:timers/promises";
import { call, open, shutDown, workers } from "./support/browser.mjs";

const seeds = process.argv.length > 2 ? process.argv.slice(2) : [1, 2];

async function checkExercise(path, seed) {
  const [started, workersBefore] = [Date.now(), workers];
  const { targetId, sessionId } = await open(`${path}?book=IV&exercise=${seed}`);
  const expression = `document.querySelectorAll(".citation").length`;
  while ((await call("Runtime.evaluate", { expression }, sessionId))?.result.value !== 15) {
    if (Date.now() - started > 25_000) throw new Error(`Exercise ${seed} never appeared.`);
    await sleep(50);
  }

  if (workers === workersBefore) throw new Error(`Exercise ${seed} wasn't composed in a worker.`);
  console.log(`Exercise ${seed} at ${path} took ${Date.now() - started} ms.`);
  await call("Target.closeTarget", { targetId });
}

try {
  await call("Target.setDiscoverTargets", { discover: true });
  for (const path of ["/", "/index.html"]) {
    for (const seed of seeds) await checkExercise(path, seed);
  }
} finally {
  await shutDown();
}

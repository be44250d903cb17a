#!/usr/bin/env node
// Goes on from the last proposition to an exercise, in a Chromium where no worker will start, so that
// the page has to compose it by itself.
import { deepEqual, ok } from "node:assert/strict";
import { withBrowser } from "./support/browser.mjs";

const core = ["A1 + A2 = 7", "B2 + B3 = 7", "C2 + C3 = 9", "A4 + B4 + A5 = 9", "A2 < A3", "A5 < A4"];

async function goOnToExercise(page) {
  await page.pressNamed(...core, "These can't all be true");
  deepEqual(await page.waitFor(".credit"), ["Extra credit. Not one of your clues can be dropped."]);
  await page.pressNamed("Next puzzle");
  const clues = await page.waitFor(".citation");
  deepEqual([clues.length, clues[0], clues.at(-1)], [15, "A1 + B1 = 7", "D4 < C4"]);
  deepEqual(await page.evaluate(() => location.search), "?book=IV&exercise=1");
}

// The worker's script can't be loaded.
let wasAskedFor = false;
function isWithheld(path) {
  wasAskedFor ||= path.includes("worker");
  return path.includes("worker");
}

await withBrowser({ isWithheld }, ({ visit }) => visit("/?proposition=24", goOnToExercise));
ok(wasAskedFor, "The page never asked for a worker's script, so withholding it showed nothing.");

// The browser refuses to make a worker at all.
await withBrowser({}, ({ visit }) =>
  visit("/?proposition=24", async (page) => {
    await page.waitFor(".citation");
    await page.evaluate(() => {
      window.Worker = function () {
        throw new DOMException("Workers are turned off.", "SecurityError");
      };
    });
    await goOnToExercise(page);
  }),
);

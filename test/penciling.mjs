#!/usr/bin/env node
// Times the pencil in Chromium, on the built site, as Book IV's grids fill up with marks.
import { equal } from "node:assert/strict";
import { withBrowser } from "./support/browser.mjs";

// In milliseconds. These leave room for a slow machine that's running other tests.
const [usualLimit, worstLimit] = [100, 1000];
const numbers = process.argv.length > 2 ? process.argv.slice(2) : [20, 23];

// This runs in the page. It crosses out every digit and writes in every cell, in a scattered order,
// first from a blank grid and then after the hints, so that both guesses and reasons pile up.
async function play({ all, named, press }) {
  const times = [];

  async function mark(cell, label) {
    await press(all(".target")[cell]);
    if (named(label).ariaPressed === "true") return;
    times.push(await press(named(label)));
    if (named(label).ariaPressed !== "true") throw new Error(`${label} wasn't drawn in time.`);
    if (cell % 5 === 0) times.push(await press(named("Why?")));
  }

  for (const hints of [0, 16]) {
    for (let i = 0; i < hints; i++) times.push(await press(named("Hint")));
    for (let i = 0; i < 125; i++) {
      const at = (i * 47) % 125;
      await mark(at % 25, `Cross out ${1 + Math.floor(at / 25)}`);
    }

    for (let i = 0; i < 25; i++) await mark((i * 7) % 25, `Write ${1 + ((i * i + i) % 5)}`);
    times.push(await press(named("Rub out guesses")));
    await press(named("Erase all"));
  }

  return times.sort((a, b) => a - b).map(Math.round);
}

await withBrowser({}, async ({ visit }) => {
  for (const number of numbers) {
    await visit(`/?proposition=${number}`, async (page) => {
      equal((await page.waitFor(".target")).length, 25);
      const times = await page.evaluate(play);
      const [usual, worst] = [times[times.length >> 1], times.at(-1)];
      console.log(`In Proposition ${number}, a press usually took ${usual} ms, and at worst ${worst} ms.`);
      if (usual > usualLimit || worst > worstLimit) throw new Error("The pencil is too slow.");
    });
  }
});

#!/usr/bin/env node
// Times a rejection in Chromium, on the built site, with written digits that are hard to build on.
import { equal } from "node:assert/strict";
import { withBrowser } from "./support/browser.mjs";

// In milliseconds. This leaves room for a slow machine that's running other tests.
const limit = 1000;

// A proposition, its cited clues, and its written digits, where 0 is nothing. The first three repeat
// digits everywhere, and the rest are the slowest that a search for slow cases turned up.
const cases = [
  [13, ["A5 + B5 + C5 = 12"], "11111 11111 11111 11111 11111"],
  [22, ["D4 < E4"], "12345 12345 12345 12345 12345"],
  [23, ["E4 < E3", "C5 < B5"], "11111 22222 33333 44444 55555"],
  [22, ["D4 < E4"], "42345 42345 11242 42345 52545"],
  [14, ["E4 < E5", "B2 < A2"], "55355 55340 11341 44444 33343"],
  [20, ["C3 < C2"], "00030 04500 04030 42432 54535"],
  [16, ["E3 + E4 = 7"], "25350 25050 20350 25352 25111"],
  [22, ["C5 + D5 = 8"], "52335 12335 11335 12335 55244"],
  [18, ["D5 + E5 = 7", "D5 < C5", "B5 < A5"], "51545 12545 11045 12545 52211"],
  [24, ["B3 < C3", "A5 < A4"], "12345 12345 12345 02111 12345"],
  [22, ["D4 < E4"], "12345 12345 12345 15345 25222"],
  [21, ["E5 < E4"], "12335 12335 12344 12335 44434"],
];

// This runs in the page.
async function play({ all, named, press }, clues, rows) {
  for (const [cell, digit] of [...rows.replaceAll(" ", "")].entries()) {
    await press(all(".target")[cell]);
    if (digit !== "0") await press(named(`Write ${digit}`));
  }

  for (const clue of clues) await press(named(clue));
  const time = Math.round(await press(named("These can't all be true")));
  const kept = all(".digit.is-mine").length;
  if (kept === 0) throw new Error("The grid wasn't drawn in time.");
  localStorage.clear();
  return { time, kept };
}

await withBrowser({}, async ({ visit }) => {
  for (const [number, clues, rows] of cases) {
    await visit(`/?proposition=${number}`, async (page) => {
      equal((await page.waitFor(".target")).length, 25);
      const { time, kept } = await page.evaluate(play, clues, rows);
      console.log(`Keeping ${kept} of ${rows} took ${time} ms.`);
      if (time > limit) throw new Error("A rejection is too slow.");
    });
  }
});

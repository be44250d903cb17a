#!/usr/bin/env node
// Times the pencil in Chromium, on the built site, as Book IV's grids fill up with marks.
import { setTimeout as sleep } from "node:timers/promises";
import { call, open, shutDown } from "./support/browser.mjs";

// In milliseconds. These leave room for a slow machine that's running other tests.
const [usualLimit, worstLimit] = [100, 1000];
const numbers = process.argv.length > 2 ? process.argv.slice(2) : [20, 23];

// This runs in the page. It crosses out every digit and writes in every cell, in a scattered order,
// first from a blank grid and then after the hints, so that both guesses and reasons pile up.
async function play() {
  const times = [];
  const named = (name) =>
    [...document.querySelectorAll(".pad button")].find(
      (button) => (button.ariaLabel ?? button.textContent) === name,
    );
  const drawn = () =>
    new Promise((resolve) => {
      const { port1, port2 } = new MessageChannel();
      port1.onmessage = resolve;
      port2.postMessage(0);
    });

  async function press(element) {
    const started = performance.now();
    element.dispatchEvent(new MouseEvent("click", { bubbles: true }));
    await drawn();
    document.body.getBoundingClientRect();
    return performance.now() - started;
  }

  async function mark(cell, label) {
    await press(document.querySelectorAll(".target")[cell]);
    if (named(label).ariaPressed === "true") return;
    times.push(await press(named(label)));
    if (named(label).ariaPressed !== "true") throw new Error(`${label} wasn't drawn in time.`);
    if (cell % 5 === 0) times.push(await press(named("Why?")));
  }

  for (const hints of [0, 16]) {
    for (let i = 0; i < hints; i++) times.push(await press(named("Hint")));
    for (let i = 0; i < 125; i++) {
      const at = (i * 47) % 125;
      await mark(at % 25, `Cross out ${1 + Math.floor(at / 25)}`);
    }

    for (let i = 0; i < 25; i++) await mark((i * 7) % 25, `Write ${1 + ((i * i + i) % 5)}`);
    times.push(await press(named("Rub out guesses")));
    await press(named("Erase all"));
  }

  return times.sort((a, b) => a - b).map(Math.round);
}

async function checkProposition(number) {
  const started = Date.now();
  const { targetId, sessionId } = await open(`/?proposition=${number}`);
  const evaluate = (expression) =>
    call("Runtime.evaluate", { expression, awaitPromise: true, returnByValue: true }, sessionId);
  while ((await evaluate(`document.querySelectorAll(".target").length`))?.result.value !== 25) {
    if (Date.now() - started > 25_000) throw new Error(`Proposition ${number} never appeared.`);
    await sleep(50);
  }

  const { result, exceptionDetails } = await evaluate(`(${play})()`);
  if (exceptionDetails) throw new Error(result.description);
  const [usual, worst] = [result.value[result.value.length >> 1], result.value.at(-1)];
  console.log(`In Proposition ${number}, a press usually took ${usual} ms, and at worst ${worst} ms.`);
  if (usual > usualLimit || worst > worstLimit) throw new Error("The pencil is too slow.");
  await call("Target.closeTarget", { targetId });
}

try {
  for (const number of numbers) await checkProposition(number);
} finally {
  await shutDown();
}

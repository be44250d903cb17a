// What a script can do in a page that's open.
import { setTimeout as sleep } from "node:timers/promises";

// This runs in the page, and makes the tools that `evaluate` hands to its function.
function makeTools() {
  const all = (selector) => [...document.querySelectorAll(selector)];

  function named(name) {
    const found = all("button, a").find((it) => (it.ariaLabel ?? it.textContent) === name);
    if (!found) throw new Error(`There's no ${name}.`);
    return found;
  }

  // Returns how many milliseconds the page took to draw the press and lay it out.
  async function press(element) {
    const started = performance.now();
    element.dispatchEvent(new MouseEvent("click", { bubbles: true, cancelable: true }));
    await new Promise((resolve) => {
      const { port1, port2 } = new MessageChannel();
      port1.onmessage = resolve;
      port2.postMessage(0);
    });
    document.body.getBoundingClientRect();
    return performance.now() - started;
  }

  return { all, named, press };
}

export function pageOf(path, patience, call) {
  // Calls `inPage` in the page, with the tools and then `values`. It's sent as text, so it can use
  // nothing else of the script's. A page that's still loading may give no answer.
  async function evaluate(inPage, ...values) {
    const expression = `(${inPage})((${makeTools})(), ...${JSON.stringify(values)})`;
    const reply = await call("Runtime.evaluate", { expression, awaitPromise: true, returnByValue: true });
    if (reply?.exceptionDetails) throw new Error(`At ${path}: ${reply.result.description}`);
    return reply?.result.value;
  }

  // Waits until something matches, and returns the text of each match.
  async function waitFor(selector) {
    const started = Date.now();
    while (true) {
      const texts = await evaluate(({ all }, it) => all(it).map((match) => match.textContent), selector);
      if (texts?.length) return texts;
      if (Date.now() - started > patience) throw new Error(`At ${path}, ${selector} never appeared.`);
      await sleep(50);
    }
  }

  async function pressNamed(...names) {
    await waitFor("button");
    for (const name of names) await evaluate(({ named, press }, it) => press(named(it)), name);
  }

  return { evaluate, waitFor, pressNamed };
}

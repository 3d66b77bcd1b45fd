#!/usr/bin/env node
// A scroll bar that takes up room hides nothing. Page tests have no such bars.
import assert from "node:assert/strict";
import { gameB, withBrowser } from "./support/chromium.mjs";

// The names of the matches that run under the page's scroll bar, or off its left edge.
function cutOff(tab, selector) {
  return tab.run((all) => {
    const matches = [...document.querySelectorAll(all)];
    if (matches.length === 0) throw new Error(`nothing matches ${all}`);
    const isCut = ({ left, right }) => left < 0 || right > document.documentElement.clientWidth;
    return matches.filter((it) => isCut(it.getBoundingClientRect())).map((it) => it.ariaLabel ?? it.innerText);
  }, selector);
}

await withBrowser(async (browser) => {
  const tab = await browser.open("fern");
  await tab.resize(500, 700);
  await tab.play(gameB);
  await tab.press("Go over it");
  assert.equal(await tab.run(() => innerWidth - document.documentElement.clientWidth), 15);
  assert.deepEqual(await cutOff(tab, "dialog button"), []);
  await tab.press("Close");

  // These are on both sides of each width at which a dialog's layout changes.
  const sizes = [375, 480, 481, 500, 736, 737, 980].flatMap((width) => [[width, 700], [width, 400]]);
  const dialogs = [["Go over it"], ["New game"], ["Share"], ["How to play"], ["My games", "Remove fern"]];
  for (const presses of [...dialogs, ["My games", "View the best game on fern", "Go over it"]]) {
    await tab.visit("fern&friend=53a66b");
    for (const name of presses) {
      await tab.press(name);
      for (const [width, height] of sizes) {
        await tab.resize(width, height);
        const cut = await cutOff(tab, "dialog, dialog :is(button, input, .board)");
        assert.deepEqual(cut, [], `after ${name}, at ${width} by ${height}, these are cut off: ${cut}`);
      }
    }
  }
});

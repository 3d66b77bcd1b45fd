#!/usr/bin/env node
// A scroll bar that takes up room hides nothing. Page tests have no such bars.
import assert from "node:assert/strict";
import { gameB, withBrowser } from "./support/chromium.mjs";

// The names of the matches that run under the page's scroll bar, or off its left edge.
function cutOff(tab, selector) {
  return tab.run((all) => {
    const matches = [...document.querySelectorAll(all)];
    if (matches.length === 0) throw new Error(`nothing matches ${all}`);
    const isCut = ({ left, right }) => left < 0 || right > document.documentElement.clientWidth;
    return matches.filter((it) => isCut(it.getBoundingClientRect())).map((it) => it.ariaLabel ?? it.innerText);
  }, selector);
}

await withBrowser(async (browser) => {
  const tab = await browser.open("fern");
  await tab.resize(500, 700);
  await tab.play(gameB);
  await tab.press("Go over it");
  assert.equal(await tab.run(() => innerWidth - document.documentElement.clientWidth), 15);
  assert.deepEqual(await cutOff(tab, "dialog button"), []);
});

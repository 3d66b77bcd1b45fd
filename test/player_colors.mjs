#!/usr/bin/env node
// The stripe beside each player's sentence has the color of their bar in the race. Page tests can't
// read a style.
import assert from "node:assert/strict";
import { withBrowser } from "./support/chromium.mjs";

function colorsOf(tab, selector, property) {
  const hex = (rgb) => "#" + rgb.match(/\d+/g).map((it) => Number(it).toString(16).padStart(2, "0")).join("");
  const read = (all, name) => [...document.querySelectorAll(all)].map((it) => getComputedStyle(it)[name]);
  return tab.run(read, selector, property).then((colors) => colors.map(hex));
}

await withBrowser(async (browser) => {
  const [you, friend, bird, advice] = ["#c2385a", "#4f9139", "#3d7fc1", "#1c5a99"];
  const tab = await browser.open("fern&friend=54a66y61b65c&try=replay");
  await tab.play([[54, 1], [64, 25], [61, 2]]);
  await tab.press("Take the miss");
  await tab.play([[63, 3]]);
  assert.deepEqual(await colorsOf(tab, ".so-far", "backgroundColor"), [you, friend, bird]);
  await tab.press("Go over it");
  assert.deepEqual(await colorsOf(tab, ".said", "borderLeftColor"), [you, advice, friend, bird]);
});

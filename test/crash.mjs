#!/usr/bin/env node
// A move or a removal that's five seconds old outlasts a browser that's killed.
import assert from "node:assert/strict";
import { setTimeout as sleep } from "node:timers/promises";
import { gameA, gameB, until, withBrowser } from "./support/chromium.mjs";

await withBrowser(async (browser) => {
  async function crashAndOpen(seed) {
    await sleep(5000);
    await browser.kill();
    browser.start();
    return browser.open(seed);
  }

  // Chromium writes the first save to disk soon, and then puts the next off for a minute.
  async function useUpFirstWrite(tab, move) {
    await tab.visit("owner");
    await tab.play([move]);
    await sleep(10_000);
    await tab.visit("fern");
  }

  let tab = await browser.open("fern");
  await useUpFirstWrite(tab, [13, 2]);
  await tab.play(gameB);

  tab = await crashAndOpen("fern");
  await until(async () => (await tab.texts(".inked")).join(" ") === "54 61 65 66");
  assert.deepEqual(await tab.texts(".ending .kind"), ["This was a first try."]);
  await useUpFirstWrite(tab, [25, 8]);
  await tab.press("My games");
  assert.deepEqual(await tab.texts("tbody a"), ["owner", "fern"]);
  await tab.press("Remove fern");
  await until(async () => (await tab.texts(".confirm")).length > 0);
  await tab.press("Remove");

  tab = await crashAndOpen("fern");
  await until(async () => (await tab.texts(".inked")).length === 0);
  await tab.press("My games");
  assert.deepEqual(await tab.texts("tbody a"), ["owner"]);
  await tab.press("Close");
  await tab.play(gameA);
  assert.deepEqual(await tab.texts(".ending .kind"), ["This was a replay."]);
});

#!/usr/bin/env node
// With forced colors on, in either theme, the page shows the game as it stands.
import assert from "node:assert/strict";
import { gameB, withBrowser } from "./support/chromium.mjs";

function setColors(tab, forced, theme) {
  const features = { "forced-colors": forced, "prefers-color-scheme": theme, "prefers-reduced-motion": "reduce" };
  return tab.send("Emulation.setEmulatedMedia", {
    features: Object.entries(features).map(([name, value]) => ({ name, value })),
  });
}

// For each match, its name and the luminances of the pixels in its middle, from darkest to lightest.
async function look(tab, selector) {
  await tab.run(() => Promise.allSettled(document.getAnimations().map((it) => it.finished)));
  const { data } = await tab.send("Page.captureScreenshot");
  return tab.run(async (png, all) => {
    const picture = await createImageBitmap(new Blob([Uint8Array.from(atob(png), (it) => it.charCodeAt(0))]));
    const canvas = new OffscreenCanvas(picture.width, picture.height).getContext("2d");
    canvas.drawImage(picture, 0, 0);
    const linear = (it) => (it <= 10 ? it / 3294 : ((it / 255 + 0.055) / 1.055) ** 2.4);
    return [...([...document.querySelectorAll("dialog[open]")].at(-1) ?? document).querySelectorAll(all)].map((element) => {
      const { x, y, width, height } = element.getBoundingClientRect();
      const { data } = canvas.getImageData(x + width / 4, y + height / 4, width / 2, height / 2);
      const lights = [];
      for (let at = 0; at < data.length; at += 4) {
        lights.push(0.2126 * linear(data[at]) + 0.7152 * linear(data[at + 1]) + 0.0722 * linear(data[at + 2]));
      }
      const name = element.closest("[aria-label]:not(dialog)")?.ariaLabel ?? element.className;
      return { name, lights: lights.sort((a, b) => a - b) };
    });
  }, data, selector);
}

const contrast = ({ lights }) => (lights.at(-1) + 0.05) / (lights[0] + 0.05);
const typical = ({ lights }) => lights[lights.length >> 1];

async function expectShaded(tab, squares) {
  const shaded = (await look(tab, ".spot:not(.filled)")).filter((it) => typical(it) < 0.22);
  assert.deepEqual(shaded.map((it) => Number(it.name.match(/\d+/))), squares);
}

async function expectMisses(tab, marked) {
  assert.deepEqual((await look(tab, ".miss")).map((it) => contrast(it) > 3), marked);
}

async function expectTopButtons(tab) {
  const seen = (await look(tab, "nav button")).filter((it) => contrast(it) > 4.5);
  assert.deepEqual(seen.map((it) => it.name), ["New game", "Share", "My games", "How to play"]);
}

// Whatever is on the screen, each drawing whose colors mean something is as light or dark as it is
// without forced colors, and each button that can be pressed stands out.
async function expectNothingLost(tab, theme) {
  const drawings = ".spot, .bar, .tile, .bead";
  await setColors(tab, "none", theme);
  const usual = await look(tab, drawings);
  await setColors(tab, "active", theme);
  const changed = (await look(tab, drawings)).filter((it, at) => Math.abs(typical(it) - typical(usual[at])) > 0.05);
  const buttons = await look(tab, "button:enabled:not([aria-disabled=true], .square)");
  const faint = buttons.filter((it) => contrast(it) < 3);
  assert.deepEqual([...changed, ...faint].map((it) => it.name), []);
}

for (const theme of ["light", "dark"]) {
  const afresh = (steps) =>
    withBrowser(async (browser) => {
      const tab = await browser.open("fern");
      await tab.resize(960, 1200);
      await setColors(tab, "active", theme);
      await steps(tab);
      await expectTopButtons(tab);
    });

  await afresh(async (tab) => {
    await tab.play([[34, 3], [64, 23], [14, 1], [66, 24]]);
    await expectMisses(tab, [false, false, false]);
    await expectShaded(tab, [25]);
  });

  await afresh(async (tab) => {
    await tab.play([[43, 1], [46, 25]]);
    await tab.press("Take the miss");
    await expectMisses(tab, [true, false, false]);
  });

  await afresh(async (tab) => {
    await tab.play(gameB);
    await tab.press("Go over it");
    await tab.press("Next roll");
    await expectShaded(tab, []);
    await tab.press("Next roll");
    await tab.press("Next roll");
    await expectShaded(tab, Array.from({ length: 21 }, (_, at) => at + 4));
    await tab.press("Close");
  });

  await afresh(async (tab) => {
    await tab.visit("fern&friend=53a66b");
    await tab.play([[54, 1]]);
    const presses = ["64", "square-19", "How to play", "Close", "square-1", "66", "Write 66"];
    presses.push("Early bird", "Go over it", "Next roll", "Next roll", "Friend", "Close", "New game", "Close");
    presses.push("My games", "Remove fern", "Cancel", "Close", "Share", "Close");
    for (const name of presses) {
      await tab.press(name);
      await expectNothingLost(tab, theme);
    }
    await tab.press("My games");
    await tab.press("View the best game on fern");
    await expectNothingLost(tab, theme);
    await tab.visit("fern");
  });
}

#!/usr/bin/env node
// All that's checked of high-contrast themes, dark and light. On a phone, in every room and scene, a
// theme changes no pixel of the cloth, and leaves all words and controls standing out from what's
// behind them. On a laptop whose theme is on before the page loads, the cloth's colors are right.
import assert from "node:assert/strict";
import { withTab } from "./lib/chromium.mjs";
import { keptSize } from "./lib/journeys.mjs";
import { checkColors, paintOf } from "./lib/paint.mjs";
import { photograph, readPictures } from "./lib/pictures.mjs";
import {
  forceColors, holdUntil, openScene, press, returnWith, scenes, settle, stopTime, useScreen, waitForCurtain,
  windUntil,
} from "./lib/playhouse.mjs";
import { wordsShown } from "./lib/words.mjs";

// Runs in the page. It compares the usual picture with the theme's, and says what's wrong.
function faultsIn([usual, themed], words) {
  const boxesOf = (selector) => [...document.querySelectorAll(selector)].map((it) => it.getBoundingClientRect());
  const pixelsOf = (pen, { left, top, right, bottom }) => {
    const [x, y] = [Math.max(left, 0) + 1, top + 1];
    return pen.getImageData(x, y, Math.min(right, innerWidth) - x - 1, bottom - y - 1).data;
  };

  const lightOf = (color) => [0.2126, 0.7152, 0.0722].reduce((sum, it, i) => sum + it * (color[i] / 255) ** 2.2, 0.05);
  const contrast = (a, b) => Math.max(a / b, b / a);

  // Most of a box is its background.
  const backgroundOf = (box) => {
    const pixels = pixelsOf(themed, box);
    const lights = Float64Array.from({ length: pixels.length / 4 }, (_, i) => lightOf(pixels.subarray(i * 4)));
    return lights.sort()[lights.length >> 1];
  };

  const faults = [];
  for (const { text, color, lines } of words.filter((it) => !it.isDisabled)) {
    const least = Math.min(...lines.map((box) => contrast(lightOf(color), backgroundOf(box))));
    if (!(least >= 4.5)) faults.push(`"${text}" has a contrast of ${least.toFixed(1)}`);
  }

  // A theme picks its controls' colors to stand out from its own background, and from no other.
  const canvas = lightOf(themed.getImageData(0, 0, 1, 1).data);
  for (const box of boxesOf("input")) {
    if (contrast(canvas, backgroundOf(box)) > 1.02) faults.push("the slider isn't on the theme's background");
  }

  // Buttons and the countdown may follow the theme, with their focus rings.
  for (const { x, y, width, height } of boxesOf("button, .countdown")) {
    for (const pen of [usual, themed]) pen.clearRect(x - 8, y - 8, width + 16, height + 16);
  }

  const [before, after] = [usual, themed].map((pen) => pixelsOf(pen, boxesOf(".cloth")[0]));
  const changed = before.filter((it, i) => Math.abs(it - after[i]) > 12).length / before.length;
  if (changed > 0) faults.push(`${(changed * 100).toFixed(3)}% of the cloth has changed color`);
  return faults;
}

const faults = [];

async function compareOnPhone(tab, width, height) {
  async function check(where, showsTitle) {
    const photographWith = async (scheme) => {
      await forceColors(tab, scheme);
      await settle(tab, showsTitle);
      return photograph(tab);
    };

    const usual = await photographWith();
    for (const scheme of ["dark", "light"]) {
      const themed = await photographWith(scheme);
      const found = await readPictures(tab, faultsIn, [usual, themed], await tab.run(wordsShown));
      faults.push(...found.map((it) => `${width}×${height}, ${scheme}, ${where}: ${it}`));
    }
  }

  await useScreen(tab, width, height);
  await returnWith(tab, keptSize.slice(0, 7));
  await stopTime(tab);
  await check("on the title screen");
  await press(tab, "Watch your play");
  await windUntil(tab, ".the-end");
  await check("at the end of seven scenes");

  await returnWith(tab, keptSize);
  await stopTime(tab);
  await press(tab, "Watch your play");
  for (const scene of scenes) {
    await windUntil(tab, `.${scene}`);
    await check(`for the audience, at the title of ${scene}`, true);
    await check(`for the audience in ${scene}`);
  }

  await windUntil(tab, ".the-end");
  await check("at the end of ten scenes");

  await press(tab, "Go backstage");
  for (const [number, scene] of scenes.entries()) {
    await openScene(tab, number);
    await check(`backstage in ${scene}`);
  }

  await holdUntil(tab, "ArrowLeft", ".countdown");
  await check("in the last race");
}

async function readColorsOnLaptop(tab, scheme) {
  // `darkest` counts only the light that he stops, so it's 0 on a cloth that has none. At his palest
  // he stops about half.
  async function check(where) {
    const { darkest } = await paintOf(tab, ".shadow");
    assert(darkest > 0.4, `${scheme}, ${where}, the shadow stops ${darkest} of the light`);
    await checkColors(tab, `${scheme}, ${where}`, new Set());
  }

  await forceColors(tab, scheme);
  await tab.visit();
  await press(tab, "Begin");
  await waitForCurtain(tab);
  await check("in the first scene");

  await returnWith(tab, keptSize);
  await press(tab, "Perform again");
  await openScene(tab, 2);
  await check("among the thorns");
  await openScene(tab, 3);
  await check("by the bell");

  await press(tab, "Watch your play");
  await press(tab, "Pause");
  await check("for the audience");
  await windUntil(tab, ".the-end");
  await check("at the end");
}

await Promise.all([
  ...[[844, 390], [390, 844]].map((size) => withTab((tab) => compareOnPhone(tab, ...size))),
  ...["dark", "light"].map((scheme) => withTab((tab) => readColorsOnLaptop(tab, scheme))),
]);

assert(faults.length == 0, faults.join("\n"));

#!/usr/bin/env node
// Reads the cloth's pixels, on both sides, so that no style sheet can hide a shape, give it the
// color of another kind of shape, or turn off the blur. This uses no high-contrast theme.
import assert from "node:assert/strict";
import { withTab } from "./lib/chromium.mjs";
import { oldJourney, oldRoadHome } from "./lib/journeys.mjs";
import { checkColors, colors, paintOf } from "./lib/paint.mjs";
import { holdUntil, openScene, returnWith, scenes, windUntil } from "./lib/playhouse.mjs";

// `bringAbout` moves him, or winds the play, until the page has a match for a selector.
async function checkBlur(tab, side, bringAbout) {
  await bringAbout("ArrowUp", '.figure[transform$=" 0.3125)"]');
  const sharp = await paintOf(tab, ".shadow");
  await bringAbout("ArrowDown", '.figure[transform$=" 1)"]');
  const misty = await paintOf(tab, ".shadow");
  const found = `${side}, the shadow is ${JSON.stringify({ sharp, misty })}`;
  assert(sharp.darkest > 0.8 && sharp.edge < 2, found);
  assert(0.4 < misty.darkest && misty.darkest < 0.6 && misty.edge > 8, found);
}

async function backstage(tab) {
  await tab.click(".choices > :last-child");
  await tab.waitFor("nav");
  const seen = new Set();
  for (const number of [1, 2, 3, 4, 5, 6, 7, 8, 9, 0]) {
    await openScene(tab, number);
    await checkColors(tab, `backstage in ${scenes[number]}`, seen);
  }

  assert.equal(seen.size, Object.keys(colors).length);
  await checkBlur(tab, "backstage", (code, selector) => holdUntil(tab, code, selector));
}

async function audience(tab) {
  const sitDown = async () => {
    await tab.visit();
    await tab.click(".choices > .primary");
    await tab.waitFor(".transport");
    await tab.click(".transport > .primary");
    await tab.waitFor(".mirror + svg");
  };

  await sitDown();
  const seen = new Set();
  for (const scene of scenes) {
    await windUntil(tab, `.${scene}`);
    await checkColors(tab, `for the audience in ${scene}`, seen);
  }

  assert.equal(seen.size, Object.keys(colors).length);
  await sitDown();
  await checkBlur(tab, "for the audience", (_, selector) => windUntil(tab, selector));
}

// The two sides are read at once, each in a browser of its own, to keep this under a minute.
await Promise.all([backstage, audience].map((side) => withTab(async (tab) => {
  await returnWith(tab, [...oldJourney, ...oldRoadHome]);
  await side(tab);
})));

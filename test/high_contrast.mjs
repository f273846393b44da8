#!/usr/bin/env node
// With a high-contrast theme, dark or light, the shadow is still dark on a lit cloth.
import assert from "node:assert/strict";
import { withTab } from "./lib/chromium.mjs";
import { keptSize } from "./lib/journeys.mjs";
import { checkColors, paintOf } from "./lib/paint.mjs";
import { forceColors, openScene, press, returnWith, waitForCurtain, windUntil } from "./lib/playhouse.mjs";

// `darkest` counts only the light that he stops, so it's 0 on a cloth that has none. At his
// palest he stops about half.
async function checkCloth(tab, where) {
  const { darkest } = await paintOf(tab, ".shadow");
  assert(darkest > 0.4, `${where}, the shadow stops ${darkest} of the light`);
  await checkColors(tab, where, new Set());
}

await Promise.all(["dark", "light"].map((scheme) => withTab(async (tab) => {
  await forceColors(tab, scheme);
  await tab.visit();
  await press(tab, "Begin");
  await waitForCurtain(tab);
  await checkCloth(tab, `in a ${scheme} theme's first scene`);

  await returnWith(tab, keptSize);
  await press(tab, "Perform again");
  await openScene(tab, 2);
  await checkCloth(tab, `among a ${scheme} theme's thorns`);
  await openScene(tab, 3);
  await checkCloth(tab, `by a ${scheme} theme's bell`);

  await press(tab, "Watch your play");
  await press(tab, "Pause");
  await checkCloth(tab, `for a ${scheme} theme's audience`);
  await windUntil(tab, ".the-end");
  await checkCloth(tab, `at a ${scheme} theme's end`);
})));

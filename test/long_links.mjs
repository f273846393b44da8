#!/usr/bin/env node
// A stranger's link that asks for days of movement has to be refused without using much memory.
import assert from "node:assert/strict";
import { withTab } from "./lib/chromium.mjs";
import { keptSize, oldJourney, oldRoadHome } from "./lib/journeys.mjs";

const mostMegabytes = 100;

// Each is just short enough not to be refused for its length alone.
const links = {
  "one long take": "a99".repeat(143_000),
  "a take that's damaged at its very end": "a99".repeat(143_000) + "z",
  "seven long takes": oldJourney.map((take) => "a99".repeat(20_000) + take).join("."),
  "a long take after a whole journey": [...oldJourney, "a99".repeat(143_000)].join("."),
  "a long take on the road home": [...oldJourney, "a99".repeat(142_000) + oldRoadHome.join(".")].join("."),
  "a long take that begins with a depth": [oldJourney[0], "250" + "a99".repeat(143_000)].join("."),
  "a depth that goes on and on": [oldJourney[0], "2".repeat(430_000)].join("."),
  "takes of just under an hour each": Array(66).fill("a99".repeat(2_160)).join("."),
  "nothing but empty takes": ".".repeat(430_000),
};

for (const [name, link] of Object.entries(links)) {
  await withTab(async (tab) => {
    await tab.visit(`#play=${link}`);
    const megabytes = await tab.run(() => performance.memory.totalJSHeapSize >> 20);
    assert.match(await tab.run(() => document.querySelector(".line").textContent), /damaged/);
    assert(megabytes < mostMegabytes, `refusing ${name} took ${megabytes} MB`);
  });
}

// Moving scenery makes a tick dearer to check. This waits for 363 round trips of the lift, which
// brings the link close to the hour.
const wait = "a99".repeat(1_980);
const longest = [
  [...oldJourney, ...oldRoadHome.slice(0, 2), wait + oldRoadHome[2]].join("."),
  [...keptSize.slice(0, 9), keptSize[9].replace(/^\d+/, (depth) => depth + wait)].join(".") + ".",
];

for (const link of longest) {
  await withTab(async (tab) => {
    await tab.visit(`#play=${link}`);
    const megabytes = await tab.run(() => performance.memory.totalJSHeapSize >> 20);
    assert.match(await tab.run(() => document.querySelector(".line").textContent), /Someone has put on/);
    assert(megabytes < mostMegabytes, `opening an hour of the road home took ${megabytes} MB`);
  });
}

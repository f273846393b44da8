#!/usr/bin/env node
// Holds each screen of the page to the same rules of layout, on phones from 320×568 to 412×915 held
// either way, and in some larger windows.
import assert from "node:assert/strict";
import { keptSize, withTab } from "./lib/chromium.mjs";
import { press, returnWith, scenes, settle, stopTime, useScreen, windUntil } from "./lib/playhouse.mjs";
import { wordsShown } from "./lib/words.mjs";

const upright = [
  [320, 568], [320, 915], [340, 844], [360, 640], [360, 740], [375, 667], [390, 844], [412, 568], [412, 915],
];

const phones = [...upright, ...upright.map(([width, height]) => [height, width])];
const larger = [[560, 530], [660, 530], [768, 1024], [1024, 768], [1366, 650]];

// Runs in the page, and says what's wrong there. A phone widens its window to fit what overflows,
// so this is told the size.
function faultsIn(width, height, words) {
  const all = (selector) => [...document.querySelectorAll(selector)];
  const boxOf = (element) => element.getBoundingClientRect();
  const overlap = (a, b) =>
    Math.min(a.right, b.right) - Math.max(a.left, b.left) > 0.5 &&
    Math.min(a.bottom, b.bottom) - Math.max(a.top, b.top) > 0.5;
  const isInside = (a, b) =>
    a.left > b.left - 0.5 && a.right < b.right + 0.5 && a.top > b.top - 0.5 && a.bottom < b.bottom + 0.5;

  const faults = [];
  const screen = { left: 0, top: 0, right: width, bottom: height };
  const cloth = boxOf(all(".cloth")[0]);
  const controls = all("button, input").map((it) => ({ name: it.ariaLabel ?? it.textContent, box: boxOf(it) }));
  for (const [i, { name, box }] of controls.entries()) {
    if (!isInside(box, screen)) faults.push(`"${name}" isn't wholly in the window`);
    if (box.width < (name == "Time" ? 80 : 24) || box.height < 24) faults.push(`"${name}" is too small to use`);
    if (overlap(box, cloth)) faults.push(`"${name}" lies on the cloth`);
    for (const other of controls.slice(0, i)) {
      if (overlap(box, other.box)) faults.push(`"${name}" overlaps "${other.name}"`);
    }
  }

  for (const { text, lines, frame, isTitle } of words) {
    if (!lines.every((it) => isInside(it, screen) && isInside(it, frame))) faults.push(`"${text}" is cut off`);
    if (isTitle && lines.some((it) => Math.abs(it.left + it.right - width) > 2)) faults.push(`"${text}" isn't centered`);
    if (/^\d+:\d\d/.test(text) && lines.length > 1) faults.push("the clock is on more than one line");
  }

  return faults;
}

const faults = [];

async function check(tab, where, showsTitle) {
  for (const size of [...phones, ...larger]) {
    await useScreen(tab, ...size);
    await settle(tab, showsTitle);
    const found = await tab.run(faultsIn, ...size, await tab.run(wordsShown));
    faults.push(...found.map((it) => `${size.join("×")}, ${where}: ${it}`));
  }
}

// Puts other words in an element, to save playing up to the moment at which it has them.
const reword = (tab, selector, words) => tab.run((selector, words) => {
  const element = document.querySelector(selector);
  const node = [...element.childNodes].find((it) => it instanceof Text && it.data) ?? element.appendChild(new Text());
  node.data = words;
}, selector, words);

async function audience(tab) {
  for (const [count, way] of [[7, "your"], [9, "your"], [10, "your"], [0, "their"]]) {
    await returnWith(tab, keptSize.slice(0, count));
    if (way == "their") await tab.visit(`#play=${keptSize.join(".")}`);
    await stopTime(tab);
    await press(tab, `Watch ${way} play`);
    await check(tab, `watching ${way} play, with ${count} scenes saved`);
    await windUntil(tab, ".the-end");
    await reword(tab, ".clock", "75:00 / 75:00");
    await reword(tab, ".copy", "Too long for a link");
    await check(tab, `at the end of ${way} long play, with ${count} scenes saved`);
  }
}

async function titles(tab) {
  await returnWith(tab, keptSize);
  await stopTime(tab);
  await press(tab, "Watch your play");
  for (const scene of scenes) {
    await windUntil(tab, `.${scene}`);
    await check(tab, `for the audience, at the title of ${scene}`, true);
  }
}

await Promise.all([audience, titles].map(withTab));
assert(faults.length == 0, faults.join("\n"));

#!/usr/bin/env node
// Holds each screen of the page to the same rules of layout, on phones from 320×568 to 412×915 held
// either way, and in some larger windows. All have touch screens. site/src/layout.tests has the rest.
import assert from "node:assert/strict";
import { readFileSync } from "node:fs";
import { withTab } from "./lib/chromium.mjs";
import { keptSize } from "./lib/journeys.mjs";
import {
  holdUntil, openScene, press, returnWith, scenes, settle, stopTime, useScreen, windUntil,
} from "./lib/playhouse.mjs";
import { wordsShown } from "./lib/words.mjs";

const upright = [
  [320, 568], [320, 915], [340, 844], [360, 640], [360, 740], [375, 667], [390, 844], [412, 568], [412, 915],
];

const phones = [...upright, ...upright.map(([width, height]) => [height, width])];
const larger = [[660, 530], [768, 1024], [1024, 768], [1366, 650]];

// No phone is like this, but the audience's cloth has to be clear of buttons in any window.
const nearlySquare = [560, 530];

// Runs in the page, and says what's wrong there. A phone widens its window to fit what overflows,
// so this is told the size.
function faultsIn(width, height, words) {
  const all = (selector) => [...document.querySelectorAll(selector)];
  const boxOf = (element) => element.getBoundingClientRect();

  // Words may be out by half a pixel, and controls by none.
  const overlap = (a, b, slack = 0.5) =>
    Math.min(a.right, b.right) - Math.max(a.left, b.left) > slack &&
    Math.min(a.bottom, b.bottom) - Math.max(a.top, b.top) > slack;
  const isInside = (a, b, slack = 0.5) =>
    Math.max(b.left - a.left, a.right - b.right, b.top - a.top, a.bottom - b.bottom) <= slack;

  const faults = [];
  const screen = { left: 0, top: 0, right: width, bottom: height };
  const cloth = boxOf(all(".cloth")[0]);

  // The title screen's buttons are part of its picture, but have to leave the prince his full size.
  const play = all(".bill")[0] ? { ...cloth.toJSON(), right: cloth.left + cloth.width * 330 / 1500 } : cloth;
  const controls = all("button, input").map((it) => ({ it, name: it.ariaLabel ?? it.textContent, box: boxOf(it) }));
  for (const [i, { it, name, box }] of controls.entries()) {
    const touched = document.elementFromPoint(box.left + box.width / 2, box.top + box.height / 2);
    if (!isInside(box, screen, 0)) faults.push(`"${name}" isn't wholly in the window`);
    if (!it.contains(touched)) faults.push(`"${name}" can't be touched`);
    if (box.width < (name == "Time" ? 80 : 24) || box.height < 24) faults.push(`"${name}" is too small to use`);
    if (overlap(box, play, 0)) faults.push(`"${name}" hides the play`);
    for (const other of controls.slice(0, i)) {
      if (overlap(box, other.box, 0)) faults.push(`"${name}" overlaps "${other.name}"`);
    }
  }

  const page = { ...screen, bottom: document.documentElement.scrollHeight };
  for (const [i, { text, color, lines, frame, button, ...it }] of words.entries()) {
    const rule = (isRight, fault) => { if (!lines.every(isRight)) faults.push(`"${text}" ${fault}`); };
    rule((line) => [it.mayNeedScrolling ? page : screen, button ?? frame].every((box) => isInside(line, box)), "is cut off");
    rule((line) => line.bottom - line.top >= 8, "is too small to read");
    if (it.isTitle) rule((line) => Math.abs(line.left + line.right - width) <= 2, "isn't centered");
    if (!it.mayBeOnCloth) rule((line) => !overlap(line, cloth), "lies on the cloth");
    if (!button && color[0] < 60 && it.mayBeOnCloth) rule((line) => isInside(line, cloth), "is dark, and off the cloth");
    if (!button) rule((line) => !controls.some(({ box }) => overlap(line, box)), "is under a control");
    for (const other of words.slice(0, i)) {
      rule((line) => !other.lines.some((box) => overlap(line, box)), `overlaps "${other.text}"`);
    }

    if (/^\d+:\d\d/.test(text) && lines.length > 1) faults.push("the clock is on more than one line");
  }

  return faults;
}

const faults = [];

async function check(tab, where, showsTitle) {
  for (const size of [...phones, ...larger, ...((await tab.has(".transport")) ? [nearlySquare] : [])]) {
    await useScreen(tab, ...size);
    await settle(tab, showsTitle);
    const found = await tab.run(faultsIn, ...size, await tab.run(wordsShown));
    faults.push(...found.map((it) => `${size.join("×")}, ${where}: ${it}`));
  }
}

// Puts other words in an element, to save playing up to the moment at which it has them.
const reword = (tab, selector, words) => tab.run((selector, words) => {
  const element = document.querySelector(selector);
  const node = [...element.childNodes].find((it) => it instanceof Text && it.data) ?? element.appendChild(new Text());
  node.data = words;
}, selector, words);

// These are listed by the class of the element that says them. remarks.tests checks that the page has
// nothing longer to say.
const longestWords = JSON.parse(readFileSync("test/longest_words.json", "utf8"));

async function sayTheMost(tab) {
  for (const [name, words] of Object.entries(longestWords)) {
    if (await tab.has(`.${name}:not(:has(button))`)) await reword(tab, `.${name}`, words);
  }
}

async function foyer(tab) {
  const links = { "no link": "", "a link": `#play=${keptSize.join(".")}`, "a damaged link": "#play=c1" };
  for (const [count, link] of [[0, "a damaged link"], [6, "a link"], [7, "no link"], [9, "a link"], [10, "no link"]]) {
    await returnWith(tab, keptSize.slice(0, count));
    await tab.visit(links[link]);
    await stopTime(tab);
    await check(tab, `on the title screen, with ${count} scenes saved and ${link}`);
  }
}

async function backstage(tab) {
  for (const count of [6, 7, 10]) {
    await returnWith(tab, keptSize.slice(0, count));
    await stopTime(tab);
    await tab.click(".choices > :last-child");
    await tab.waitFor("nav");
    await openScene(tab, 3);
    await sayTheMost(tab);
    await check(tab, `backstage at the longest title, with ${count} scenes saved`, true);
  }

  await openScene(tab, 9);
  await holdUntil(tab, "ArrowLeft", ".countdown");
  await sayTheMost(tab);
  await check(tab, "in the last race");

  // The oil is the prop that begins nearest an edge.
  await openScene(tab, 6);
  await holdUntil(tab, "ArrowLeft", ".prompt");
  await check(tab, "within reach of the oil");
}

async function audience(tab) {
  for (const [count, way] of [[7, "your"], [8, "your"], [9, "your"], [10, "your"], [0, "their"]]) {
    await returnWith(tab, keptSize.slice(0, count));
    if (way == "their") await tab.visit(`#play=${keptSize.join(".")}`);
    await stopTime(tab);
    await press(tab, `Watch ${way} play`);
    await sayTheMost(tab);
    await check(tab, `watching ${way} play, with ${count} scenes saved`);
    await windUntil(tab, ".the-end");
    await reword(tab, ".clock", "75:00 / 75:00");
    await reword(tab, ".copy", "Too long for a link");
    await check(tab, `at the end of ${way} long play, with ${count} scenes saved`);
  }
}

async function titles(tab) {
  await returnWith(tab, keptSize);
  await stopTime(tab);
  await press(tab, "Watch your play");
  for (const scene of scenes) {
    await windUntil(tab, `.${scene}`);
    await check(tab, `for the audience, at the title of ${scene}`, true);
  }
}

await Promise.all([foyer, backstage, audience, titles].map(withTab));
assert(faults.length == 0, faults.join("\n"));

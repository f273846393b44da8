// Reads the colors that Chromium has really painted.
import assert from "node:assert/strict";
import { photograph, readPictures } from "./pictures.mjs";

// This is README.md's table of colors.
const isBlack = ([r, g, b]) => r < 60 && g < 40 && b < 40;
export const colors = {
  ".piece:not(.off, .thorns)": isBlack,
  ".thorns:not(.off)": ([r, g, b]) => 60 <= r && r < 100 && g < 35 && b < 50,
  ".cloth .brass > *": ([r, g, b]) => 110 < r && r < 150 && 65 < g && g < 100 && b < 35,
  ".lying": (color) => Math.min(...color) < 55 && Math.max(...color) > 155,
  ".dyed, .doorway, .rigging, .bridge.off": (color) => Math.max(...color) > 100,
};

// Runs in the page. It compares pictures with and without a shape, and gives the colors that the
// shape adds, commonest first, how much light it stops at most, and the width of its sharpest edge.
function compare(pens) {
  const [shown, hidden] = pens.map((pen) => pen.getImageData(0, 0, pen.canvas.width, pen.canvas.height));
  const tally = new Map();
  let darkest = 0, steepest = 0, before = null;
  for (let at = 0; at < shown.data.length; at += 4) {
    const [color, behind] = [shown, hidden].map((it) => [...it.data.subarray(at, at + 3)]);
    if (color.some((it, i) => Math.abs(it - behind[i]) > 12)) {
      const rough = color.map((it) => (it & ~7) + 4).join();
      tally.set(rough, (tally.get(rough) ?? 0) + 1);
    }

    // Shade only shows where the cloth is lit.
    const shade = behind[0] > 180 ? 1 - color[0] / behind[0] : null;
    const isSameRow = at / 4 % shown.width > 0;
    if (shade != null && before != null && isSameRow) steepest = Math.max(steepest, Math.abs(shade - before));
    darkest = Math.max(darkest, shade ?? 0);
    before = shade;
  }

  const commonest = [...tally].sort((a, b) => b[1] - a[1]).slice(0, 4);
  return { added: commonest.map((it) => it[0].split(",").map(Number)), darkest, edge: darkest / steepest };
}

export async function paintOf(tab, selector, index = 0) {
  const photographShape = async (visibility) => {
    const clip = await tab.run((selector, index, visibility) => {
      for (const it of document.getAnimations()) {
        if (it.effect.getTiming().iterations == Infinity) it.cancel(); else it.finish();
      }

      const shape = document.querySelectorAll(selector)[index];
      shape.style.visibility = visibility;
      const { x, y, width, height } = shape.getBoundingClientRect();
      return { x, y, width, height: Math.min(height, innerHeight - y), scale: 1 };
    }, selector, index, visibility);

    return photograph(tab, clip);
  };

  const hidden = await photographShape("hidden");
  return readPictures(tab, compare, [await photographShape(""), hidden]);
}

export async function checkColors(tab, where, seen) {
  for (const [selector, isRight] of Object.entries(colors)) {
    const count = await tab.run((it) => document.querySelectorAll(it).length, selector);
    for (let index = 0; index < count; index++) {
      const { added } = await paintOf(tab, selector, index);

      // A thin prop is mostly outline.
      const color = added.find((it) => selector != ".lying" || !isBlack(it));
      assert(color && isRight(color), `${where}, ${selector} number ${index} is ${color ?? "unseen"}`);
      seen.add(selector);
    }
  }
}

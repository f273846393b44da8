// The steps by which the scripts get about the page.
export const scenes = ["palace", "orchard", "wood", "gorge", "stair", "well", "summit", "river", "town", "home"];

// Opens the title screen as someone who has played these takes before.
export async function returnWith(tab, takes) {
  await tab.visit();
  await tab.run((takes) => localStorage.setItem("prince-and-lamp", JSON.stringify({ takes })), takes);
  await tab.visit();
}

// The guides come once the curtain has lifted.
export const waitForCurtain = (tab) => tab.waitFor(".stage > .lamp ~ svg");

export async function openScene(tab, number) {
  await tab.click(`[aria-label="Scene ${number + 1}"]`);
  await tab.waitFor(`.${scenes[number]}`);
  await waitForCurtain(tab);
}

export const windUntil = (tab, selector) => tab.run(async (selector) => {
  const slider = document.querySelector("input");
  while (!document.querySelector(selector)) {
    if (slider.value == slider.max) throw new Error(`the play never shows ${selector}`);
    slider.valueAsNumber += 40;
    slider.dispatchEvent(new Event("input", { bubbles: true }));
    await new Promise(requestAnimationFrame);
  }
}, selector);

export const press = (tab, label) => tab.run(async (label) => {
  [...document.querySelectorAll("button")].find((it) => (it.ariaLabel ?? it.textContent) == label).click();
  await new Promise(requestAnimationFrame);
}, label);

// With no scheme, this turns high contrast off.
export const forceColors = (tab, scheme) => tab.send("Emulation.setEmulatedMedia", {
  features: scheme ? [{ name: "forced-colors", value: "active" }, { name: "prefers-color-scheme", value: scheme }] : [],
});

// Every size is emulated as a phone or a tablet, with a touch screen.
export async function useScreen(tab, width, height) {
  await tab.send("Emulation.setDeviceMetricsOverride", { width, height, deviceScaleFactor: 1, mobile: true });
  await tab.send("Emulation.setTouchEmulationEnabled", { enabled: true });
}

// The play goes by its frames' times, so nothing moves while those stand still.
export const stopTime = (tab) => tab.run(async () => {
  const nextFrame = window.realFrame ??= requestAnimationFrame.bind(window);
  const time = await new Promise(nextFrame);
  window.requestAnimationFrame = (draw) => nextFrame(() => draw(time));
  for (let i = 0; i < 2; i++) await new Promise(nextFrame);
});

const startTime = (tab) => tab.run(() => { if (window.realFrame) window.requestAnimationFrame = window.realFrame; });

// Holds a key until the page has a match for the selector, and stops time there.
export async function holdUntil(tab, code, selector) {
  await startTime(tab);
  await tab.send("Input.dispatchKeyEvent", { type: "keyDown", code, key: code });
  await tab.waitFor(selector);
  await stopTime(tab);
  await tab.send("Input.dispatchKeyEvent", { type: "keyUp", code, key: code });
}

// Takes every animation to its end, or with `showsTitle` holds the curtain at its title card. Showing
// the stage afresh starts its animations over, and leaves no edges from a partial repaint.
export const settle = (tab, showsTitle = false) => tab.run((showsTitle) => {
  for (const display of ["none", ""]) {
    document.querySelector(".stage").style.display = display;
    document.body.getBoundingClientRect();
  }

  for (const it of document.getAnimations()) {
    if (showsTitle && it.effect.target.closest(".opening")) Object.assign(it, { currentTime: 300 }).pause();
    else if (it.effect.getTiming().iterations == Infinity) it.cancel();
    else it.finish();
  }
}, showsTitle);

// The steps by which the scripts get about the page.
export const scenes = ["palace", "orchard", "wood", "gorge", "stair", "well", "summit", "river", "town", "home"];

// Opens the title screen as someone who has played these takes before.
export async function returnWith(tab, takes) {
  await tab.visit();
  await tab.run((takes) => localStorage.setItem("prince-and-lamp", JSON.stringify({ takes })), takes);
  await tab.visit();
}

// The guides come once the curtain has lifted.
export const waitForCurtain = (tab) => tab.waitFor(".stage > .lamp ~ svg");

export async function openScene(tab, number) {
  await tab.click(`[aria-label="Scene ${number + 1}"]`);
  await tab.waitFor(`.${scenes[number]}`);
  await waitForCurtain(tab);
}

export const windUntil = (tab, selector) => tab.run(async (selector) => {
  const slider = document.querySelector("input");
  while (!document.querySelector(selector)) {
    if (slider.value == slider.max) throw new Error(`the play never shows ${selector}`);
    slider.valueAsNumber += 40;
    slider.dispatchEvent(new Event("input", { bubbles: true }));
    await new Promise(requestAnimationFrame);
  }
}, selector);

export const press = (tab, label) => tab.run(async (label) => {
  [...document.querySelectorAll("button")].find((it) => (it.ariaLabel ?? it.textContent) == label).click();
  await new Promise(requestAnimationFrame);
}, label);

// With no scheme, this turns high contrast off.
export const forceColors = (tab, scheme) => tab.send("Emulation.setEmulatedMedia", {
  features: scheme ? [{ name: "forced-colors", value: "active" }, { name: "prefers-color-scheme", value: scheme }] : [],
});

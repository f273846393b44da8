@import "stet/look";
@import "./sideways.css";

@palette { color: #e8a33d; gray: warm }

:root {
  color-scheme: dark;
  --night: #120a08;
  --ink: #1d0e09;
  --lamplight: #ffdf9e;
  --parchment: #ecd7b4;
  --font-sans: "Iowan Old Style", "Palatino Linotype", Palatino, Georgia, "Liberation Serif", serif;
  --font-heading: var(--font-sans);

  /* These are in the picture's units, like the constants of the same names in rules/geometry.stet and
     stage.stet. The cloth is the top of the stage, and is as wide as it is. */
  --cloth-width: 1500;
  --cloth-height: 620;
  --stage-height: 900;

  /* How far down the stage the cloth ends. */
  --hem: calc(100% * var(--cloth-height) / var(--stage-height));
}

body { display: grid; place-items: start center; min-height: 100dvh; margin: 0; background: var(--night) }

main { position: relative; container-type: inline-size; width: 100%; outline: 0; background: none }

@media (orientation: landscape) {
  body { align-items: center }
  main { width: min(100vw - 2rem, (100dvh - 6.75rem) * var(--cloth-width) / var(--stage-height)) }
}

.layer { position: absolute; inset: 0; width: 100%; height: 100% }
.moving { will-change: transform }
.ink { fill: var(--ink); fill-rule: evenodd }
.dyed { fill: var(--dye); fill-rule: evenodd; will-change: transform }

.cloth {
  position: absolute;
  inset: 0 0 auto;
  aspect-ratio: var(--cloth-width) / var(--cloth-height);
  overflow: hidden;
  outline: 0.35cqw solid #5d3418;
  background: radial-gradient(ellipse 72% 125% at 50% 88%, #fff3cf, #fbd68b 42%, #e9a24f 74%, #a9542a);
}

/* Night lies along the top of the cloth, and the weave shows all over it. */
.cloth::before, .cloth::after { content: ""; position: absolute; inset: 0 }
.cloth::before {
  background: radial-gradient(ellipse 80% 120% at 50% 100%, #0000 45%, color-mix(in srgb, var(--dye) 55%, #140a24));
  opacity: 0.8;
  transition: opacity 4s;
}
.cloth::after {
  background:
    repeating-linear-gradient(0deg, #3a1a0009 0 1px, #0000 1px 3px),
    repeating-linear-gradient(90deg, #3a1a0009 0 1px, #0000 1px 3px);
  box-shadow: inset 0 0 2.5cqw #2a0f05b0;
}
.cloth:has(.lit)::before { opacity: 0 }

/* Each scene's backdrop is cut from leather of its own color. */
.palace { --dye: #a8323c }
.orchard { --dye: #4f7a2c }
.wood { --dye: #1f6a5c }
.gorge { --dye: #35598f }
.stair { --dye: #b04a17 }
.well { --dye: #1f7486 }
.summit { --dye: #56388c }
.river { --dye: #17799e }
.town { --dye: #a2451f }
.home { --dye: #8f2a5e }

/* The road home is traveled by daylight. */
.cloth.homeward::before { opacity: 0.25 }

@media (prefers-reduced-motion: reduce) {
  .flame, .halo, .pointer path, .person, .flower, .bell { animation: none !important }
}

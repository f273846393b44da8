@import "stet/look";

@palette { color: #e8a33d; gray: warm }

:root {
  color-scheme: dark;
  --night: #120a08;
  --ink: #1d0e09;
  --lamplight: #ffdf9e;
  --font-sans: "Iowan Old Style", "Palatino Linotype", Palatino, Georgia, "Liberation Serif", serif;
  --font-heading: var(--font-sans);
}

body { background: var(--night) }

/* The stage is 1500 by 900 in the picture's units, and the cloth is the top 620 of that. */
.stage { position: relative; aspect-ratio: 1500 / 900 }
.layer { position: absolute; inset: 0; width: 100%; height: 100% }
.moving { will-change: transform }
.ink { fill: var(--ink); fill-rule: evenodd }
.dyed { fill: var(--dye); fill-rule: evenodd; will-change: transform }

.cloth {
  position: absolute;
  inset: 0 0 auto;
  aspect-ratio: 1500 / 620;
  overflow: hidden;
  background: radial-gradient(ellipse 72% 125% at 50% 88%, #fff3cf, #fbd68b 42%, #e9a24f 74%, #a9542a);
}

/* Each scene's backdrop is cut from leather of its own color. */
.palace { --dye: #a8323c }
.orchard { --dye: #4f7a2c }
.wood { --dye: #1f6a5c }
.gorge { --dye: #35598f }
.stair { --dye: #b04a17 }
.well { --dye: #1f7486 }
.summit { --dye: #56388c }

.pointer path { fill: #fffdf2; stroke: var(--ink); stroke-width: 2.5; stroke-linejoin: round; animation: bob 0.6s ease-in-out infinite alternate }
.prompt path { fill: #fffdf2; stroke: var(--ink); stroke-width: 2 }
.prompt text { fill: var(--ink); font-size: 22px; text-anchor: middle; text-rendering: geometricPrecision }

/* The prompt is 148 by 40. It stops shrinking with a small stage, and stays inside the cloth's edges. */
.prompt > * {
  --size: max(1, 700px / var(--width, 100cqw));
  scale: var(--size);
  translate:
    clamp(74px * var(--size) - var(--x), 0px, 1px * var(--cloth-width) - 74px * var(--size) - var(--x))
    max(0px, 40px * var(--size) - var(--y));
}

.tether, .grip { fill: none; stroke: #fff3cf; stroke-width: 2 }
.tether { stroke-dasharray: 2 7; stroke-linecap: round }

@keyframes bob { to { transform: translateY(-9px) } }

/* Whatever is black is solid, and whatever is dyed is only a picture. */
.doorway, .rigging { fill: var(--dye); opacity: 0.5 }

.piece { transform-box: fill-box; transition: transform 1.1s ease-in-out, opacity 1.1s, fill 1.1s }

.thorns { fill: #4a0f1f; fill-rule: nonzero; transform-origin: bottom }
.thorns .stems { fill: none; stroke: #4a0f1f; stroke-width: 4; stroke-linejoin: round }
.thorns.off { transform: scaleY(0.05); transition-duration: 0.5s; opacity: 0.6 }

.gate, .portcullis { transform-origin: top }
.gate.off, .portcullis.off { transform: scaleY(0); transition-duration: 0.4s; transition-timing-function: ease-out }

.bridge { transform-origin: right top; transition-duration: 0.5s }
.bridge.off { transform: rotate(78deg); fill: var(--dye); opacity: 0.6 }

.step { transition-duration: 0.2s }
.step.off { fill: none; stroke: var(--ink); stroke-width: 2; stroke-dasharray: 4 6; opacity: 0.5 }

/* A beast is no longer solid once its errand is done, so it's quick to fade as it goes. */
.elephant, .tiger, .heron, .peacock { transform-origin: center; transition: transform 1.6s ease-in, opacity 1.4s ease-out }
.elephant.off, .peacock.off { transform: translateX(380px); opacity: 0 }
.tiger.off { transform: translate(420px, -70px) rotate(14deg); opacity: 0; transition-duration: 0.5s, 1.4s }
.heron.off { transform: translate(160px, -380px) rotate(25deg); opacity: 0 }
.piece :global(.tail), .piece :global(.legs) { fill: none; stroke: var(--ink); stroke-linecap: round; stroke-linejoin: round }
.piece :global(.tail) { stroke-width: 11 }
.piece :global(.legs) { stroke-width: 4.5 }

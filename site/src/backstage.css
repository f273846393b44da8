.puppet { filter: drop-shadow(0 0 3px #120a08) drop-shadow(0 0 6px #120a08); stroke: #2a1208; stroke-width: 2.5; stroke-linejoin: round }
.puppet :global(.dye-red) { fill: #d8452f }
.puppet :global(.dye-green) { fill: #2f9c83 }
.puppet :global(.dye-gold) { fill: #f4bf45 }
.puppet :global(.dye-skin) { fill: #f3d6a0 }
.puppet :global(.dye-dark) { fill: #5b3320 }

.rod { stroke: #c79a5b; stroke-width: 3; stroke-linecap: round }
.rod.thin { stroke-width: 1.4 }
.skin { fill: #b9774a }
.creases { fill: none; stroke: #6d3c22; stroke-width: 1.5; stroke-linecap: round }
.cuff, .brass { fill: #c8902f }
.oil { fill: #6b3c10; stroke: #f2c566; stroke-width: 1.5 }

/* Both of these are centered on the flame, which is at 750, 850 on the stage. */
.lamp { position: absolute; left: 45%; bottom: 0; width: 10%; overflow: visible }
.halo {
  position: absolute;
  inset: var(--hem) 20% 0;
  background: radial-gradient(ellipse 50% 82% at 50% 82%, #ffc56b80, #e8802a2e 35%, #0000);
  animation: flicker 2.3s ease-in-out infinite;
}

.flame { transform-origin: 0 14px; animation: sway 1.7s ease-in-out infinite }

@keyframes sway {
  30% { transform: skewX(4deg) scale(0.96, 1.07) }
  65% { transform: skewX(-3deg) scale(1.03, 0.95) }
}

@keyframes flicker {
  25% { opacity: 0.82 }
  45% { opacity: 0.97 }
  70% { opacity: 0.86 }
}

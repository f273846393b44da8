/* Props are the only bright leather on the cloth, so that they're easy to find. */
.thing { fill: #d9261c; stroke: var(--ink); stroke-width: 2; stroke-linejoin: round }
.key, .star { fill: #ffc21a }
.jar { fill: #1590b0 }
.sickle { fill: #2fa58c }
.oil, .cat { fill: #f07f12 }
.glass { fill: #d6247f }

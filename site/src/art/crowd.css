.front-row { color: #2a130b }
.back-row { color: #0c0605 }
.crowd { fill: currentColor }

.arms { fill: none; stroke: currentColor; stroke-width: 22; stroke-linecap: round; stroke-linejoin: round; opacity: 0 }
.applauding .arms { opacity: 1; transition: opacity 0.3s var(--delay); animation: clap 0.25s var(--delay) 24 alternate }

.scallop { fill: #6e1518; stroke: #d9a441; stroke-width: 2 }
.trim { fill: #d9a441 }

@keyframes clap { to { transform: scale(0.72, 1.06) } }

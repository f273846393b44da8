.front-row { color: #2a130b }
.back-row { color: #0c0605 }
.crowd { fill: currentColor }

.applauding .person { animation: cheer 0.3s var(--delay) 20 alternate }

.flower { fill: #e2491b; opacity: 0; animation: toss 1.3s cubic-bezier(0.3, 0.7, 0.6, 1) var(--delay) 4 alternate }
.flower.pale { fill: #fff6dc }

.scallop { fill: #6e1518; stroke: #d9a441; stroke-width: 2 }
.trim { fill: #d9a441 }

@keyframes cheer { to { transform: translateY(-14px) } }
@keyframes toss {
  15% { opacity: 1 }
  to { opacity: 1; transform: translateY(var(--height)) rotate(200deg) }
}

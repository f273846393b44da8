.brass { fill: #85520c }

.bell.rung { animation: toll 0.9s ease-in-out 3 }

.oil { fill: #f0a020 }
.disc, .heart { opacity: 0; transition: opacity 1s }
.disc { fill: #fffbe6 }
.sun { transition: transform 3.5s ease-out, fill 1s }
.lit .sun { fill: #e2491b; transform: translate(-150px, -70px) rotate(90deg) scale(1.55) }
.lit .disc, .lit .heart { opacity: 1 }

@keyframes toll {
  25% { transform: rotate(-9deg) }
  75% { transform: rotate(9deg) }
}

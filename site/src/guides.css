.pointer path { fill: #fffdf2; stroke: var(--ink); stroke-width: 2.5; stroke-linejoin: round; animation: bob 0.6s ease-in-out infinite alternate }
.prompt path { fill: #fffdf2; stroke: var(--ink); stroke-width: 2 }
.prompt text { fill: var(--ink); font-size: 22px; text-anchor: middle }
.tether, .grip { fill: none; stroke: #fff3cf; stroke-width: 2 }
.tether { stroke-dasharray: 2 7; stroke-linecap: round }

@keyframes bob { to { transform: translateY(-9px) } }

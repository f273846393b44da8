.far { opacity: 0.14 }
.middle { opacity: 0.3 }
.near { opacity: 0.55 }
.tree { fill-rule: nonzero; opacity: 0.3 }
.landmark .tree { opacity: 0.62 }
.stalk { fill: none; stroke: var(--dye); stroke-width: 5; stroke-linecap: round; opacity: 0.62 }

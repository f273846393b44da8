header { container-type: inline-size; display: flex; gap: 0.4rem; align-items: center; justify-content: end; height: 2.9rem; color: var(--parchment) }
h1 { flex: 1; margin: 0; font-size: 1.1rem; font-weight: 400; line-height: 1.1 }
nav { display: flex; gap: 0.3rem }
nav button { width: 1.7rem; height: 1.7rem; padding: 0; border: 1px solid #8a5f33; border-radius: 50%; font-size: 0.9rem; text-align: center }
nav button:disabled { border-style: dotted; opacity: 0.45 }
nav button[aria-current] { background: #f0b95a; color: var(--ink) }

header > :first-child:not(:last-child) { margin-right: auto }

/* The scene's title makes way for the scenes' numbers. */
@container (width < 44rem) { h1:has(+ nav) { font-size: 0.9rem } }

/* The heading has no room in a narrow window, or in a narrow header that has all ten numbers. Only a
   screen reader then finds it. That takes two rules, since no query can ask about both widths. */
@media (max-width: 560px) { h1 { position: absolute; opacity: 0; pointer-events: none } }
@container (width < 39rem) { h1:has(+ .with-road-home) { position: absolute; opacity: 0; pointer-events: none } }

@media (max-width: 350px) { header { --control-height: 2.2rem } }

@media (max-width: 560px) {
  header { gap: 0 }
  nav { gap: 0.15rem; margin-right: auto }
  /* With the road home there are too many scenes for one row. */
  header:has(.with-road-home) { height: 3.9rem }
  nav.with-road-home { display: grid; grid-template-columns: repeat(5, auto); gap: 0.15rem 0.5rem }
}

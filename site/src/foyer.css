.bill { display: grid; gap: 1rem; justify-items: center; padding: 1rem 1rem 0 }
h1 { margin: 0; color: var(--lamplight); font-size: 2rem; font-weight: 700; line-height: 1; text-align: center }
h1 span { font-size: 0.55em; font-style: italic; font-weight: 400 }
.choices { display: flex; flex-wrap: wrap; gap: 0.5em; justify-content: center; font-size: 1.1rem }
.choices :global(button) { padding: 0.5em 1.3em; height: auto; border-radius: 2em; font-size: 1em }
.notes { display: grid; gap: 0.6em; padding: 1rem; color: var(--parchment); line-height: 1.35 }
.notes p { margin: 0 }

@media (orientation: landscape) {
  .bill { position: absolute; right: 17%; bottom: 28.5cqw; left: 41%; gap: 2cqw; padding: 0 }
  h1 { color: var(--ink); font-size: 6.4cqw; forced-color-adjust: none }
  h1 span { display: block; margin: 0.1em 0 0.05em }
  .choices { font-size: max(0.8rem, 1.65cqw) }
  .choices button { border-color: var(--ink); background: #fff3cfb0; color: var(--ink) }
  .choices .primary { background: var(--ink); color: var(--lamplight) }
  .choices :global(button):focus-visible { outline-color: var(--ink) }
  .notes {
    position: absolute;
    inset: auto 0 3cqw;
    grid-template-columns: 30% 30%;
    justify-content: space-between;
    padding: 0 0.4em;
    font-size: clamp(0.7rem, 1.65cqw, 1.4rem);
  }
}

/* Buttons in a column would push the title off a small cloth. Their row stops short of the prince. */
@media (orientation: landscape) and (max-height: 600px) {
  .bill { grid-template-columns: 100% }
  .choices { flex-wrap: nowrap; justify-self: stretch; margin-inline: -16cqw }
  .choices :global(button) { flex-shrink: 1; line-height: 1.15; white-space: normal }
  .choices:has(:global(.offer)) :global(button) { padding-inline: 0.8em }
}

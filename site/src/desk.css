.desk { display: grid; gap: 0.5rem; padding: 0.25rem 1rem 0.75rem; color: var(--parchment) }
.desk p { margin: 0 }

.advice { display: grid; gap: 0.4em; align-content: end; line-height: 1.3; min-height: 6.9em }
.remark { color: #ff9d7a; font-style: italic }
.ask {
  display: inline-flex;
  gap: 0.4em;
  align-items: center;
  padding: 0.5em 0.9em;
  border: 1px solid #8a5f33;
  border-radius: 2em;
  background: #24140c;
  font-size: 1em;
  pointer-events: auto;
}
.tools { display: grid; gap: 0.6em; align-content: end }
.power { font-size: 0.9em; padding-bottom: 0.35em }

/* This takes no room, so the buttons stay under the fingers when a race begins. */
.perch { position: relative; z-index: 1; pointer-events: none }
.countdown {
  position: absolute;
  top: 0.4em;
  left: 50%;
  margin: 0;
  padding: 0.15em 0.9em 0.5em;
  border-radius: 0.45em;
  background: linear-gradient(90deg, #f0b95a var(--left), #5b3c22 0) bottom / 100% 0.35em no-repeat var(--ink);
  color: var(--lamplight);
  font-size: clamp(0.85rem, 1.75cqw, 1.5rem);
  font-variant-numeric: tabular-nums;
  white-space: nowrap;
  translate: -50%;
}

.scale { position: relative; display: grid; grid-template-columns: var(--sharp) 1fr var(--misty) }
.scale span { border: 1px solid #5b3c22; color: #b39572; font-size: 0.85em; line-height: 1.6; text-align: center }
.scale span + span { border-left: 0 }
.scale .current { background: #f0b95a; color: var(--ink) }
.needle { position: absolute; top: -0.4em; margin-left: -0.45em; border: 0.45em solid #0000; border-top: 0.7em solid #fff }

/* Left to itself, a theme would unmark the band that he's in, and draw the needle as a block. */
@media (forced-colors: active) {
  .scale .current { background: Highlight; color: HighlightText; forced-color-adjust: none }
  .needle { border-top-color: CanvasText; forced-color-adjust: none }
}

.pad, .walking, .reaching { display: flex; gap: 0.35em }
.walking { flex: 2 }
.reaching { flex: 3.6 }
.pad button {
  display: grid;
  flex: 1;
  gap: 0.1em;
  place-content: center;
  justify-items: center;
  min-height: 5em;
  padding: 0.35em 0;
  border: 1px solid #5b3c22;
  border-radius: 0.45em;
  background: #24140c;
  color: var(--parchment);
  font-size: 0.85em;
  white-space: nowrap;
  touch-action: none;
  user-select: none;
  -webkit-touch-callout: none;
}
.pad button.held, .pad button:active { background: #f0b95a; color: var(--ink) }

/* On a short phone that's upright, the buttons would otherwise be below the window. */
@media (orientation: portrait) and (max-height: 660px) {
  .desk { gap: 0.25rem; padding-bottom: 0.25rem; font-size: 0.85rem }
  .pad button { min-height: 3.5em; font-size: 1em }
}

/* With room to spare, the desk lies over the two corners that the puppet never reaches. */
@media (orientation: landscape) {
  .desk {
    position: absolute;
    inset: auto 0 0;
    grid-template-columns: 31% 29%;
    justify-content: space-between;
    padding: 0 0.4em 0.5em;
    font-size: clamp(0.75rem, 1.5cqw, 1.3rem);
    pointer-events: none;
  }
  .pad button { min-height: 0; pointer-events: auto }
}

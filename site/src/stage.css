.line {
  display: grid;
  place-items: center;
  height: 5rem;
  margin: 0;
  padding: 0 1rem 0.5rem;
  color: var(--lamplight);
  font-size: clamp(1rem, 1.75cqw, 1.6rem);
  font-style: italic;
  line-height: 1.2;
  text-align: center;
  text-wrap: balance;
}

@media (orientation: portrait) and (max-height: 660px) { .line { height: 3.5rem; padding-bottom: 0.25rem; font-size: 0.85rem } }
@media (orientation: landscape) { .line { height: 3.25rem } }

/* `--focus` is how far across the stage he is, and `--slid` is how much of the stage is past the
   window's left edge. They change in every frame as he walks, so they aren't inherited, or every shape
   on the stage would be restyled each time. */
@property --focus { syntax: "<number>"; inherits: false; initial-value: 0 }
@property --slid { syntax: "<length>"; inherits: false; initial-value: 0px }

.proscenium { overflow: clip; overflow-clip-margin: 0.4cqw; border-bottom: 0.35cqw solid #5d3418 }
.stage { position: relative; aspect-ratio: var(--cloth-width) / var(--stage-height); user-select: none }

/* The game is played by the picture's colors, so a high-contrast theme has to leave them alone. */
.stage { forced-color-adjust: none }

@media (orientation: portrait) {
  .proscenium { overflow-clip-margin: 0px }
  .stage {
    /* booth.css may set `--widest`, and guides.css reads `--width`. */
    --width: clamp(100cqw, (100dvh - 25rem) * var(--cloth-width) / var(--stage-height), var(--widest, 180cqw));
    --slid: clamp(0px, var(--focus) * var(--width) - 50cqw, var(--width) - 100cqw);
    width: var(--width);
    translate: calc(-1 * var(--slid));
  }
}

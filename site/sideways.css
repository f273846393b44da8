/* All that changes for a phone that's on its side. The stage takes what height it can, and the buttons
   and the advice stand in a strip on each side of it, under the thumbs.

   The other sheets come after this one, so each selector begins with an ancestor to outrank theirs. */
@media (orientation: landscape) and (max-height: 520px) {
  body main {
    /* The width of a strip, the gap between it and the stage, and the two together. */
    --strip: 6.5rem;
    --strip-gap: 0.5rem;
    --beside-stage: calc(var(--strip) + var(--strip-gap));

    /* This leaves 0.25rem outside each strip, and room above for the header and the line. */
    width: min(
      100vw - 2 * (var(--beside-stage) + 0.25rem),
      (100dvh - 4.75rem) * var(--cloth-width) / var(--stage-height)
    );
  }
  main header { --control-height: 2.2rem; height: 2.2rem }
  main .line { height: 2.4rem; font-size: 0.8rem }

  /* The title screen's notes reach into the strips, so that they stay below the cloth. */
  main .notes {
    inset: auto calc(-1 * var(--strip)) 2cqw;
    grid-template-columns: repeat(2, calc(30cqw + var(--strip)));
  }
  @container (width < 24rem) { main .bill { bottom: 25cqw } }

  /* Backstage, the header spans both strips. The advice is in the left one, above the buttons, since
     it wouldn't fit below the cloth. */
  main header:has(nav) { margin-inline: calc(-1 * var(--beside-stage)) }
  main .desk { grid-template-columns: 37% 36%; font-size: 0.7rem }
  main .tools { grid-column: 2 }
  main :is(.advice, .walking) { position: absolute; right: calc(100% + var(--strip-gap)); width: var(--strip) }
  main .reaching { position: absolute; left: calc(100% + var(--strip-gap)); flex-direction: column; width: 5rem }
  main :is(.walking, .reaching) { bottom: 0.5rem }
  main .advice { bottom: 5.2rem; line-height: 1.2 }
  main .ask { padding-inline: 0.6em }
  main .pad button { flex: auto; height: 4.2rem; font-size: 0.8rem }

  /* The audience's buttons are in the strips, with the slider and the clock between them. */
  main .transport {
    inset: auto calc(-1 * var(--beside-stage)) 0;
    display: grid;
    grid-template-columns: var(--strip) 1fr auto var(--strip);
    gap: 0.35rem 1rem;
    align-content: end;
    height: 3.25rem;
    padding: 0 0 0.25rem;
  }
  main .transport > * { grid-row: 3 }
  main .transport button { height: 2.75rem; padding: 0 0.5rem; font-size: 0.8rem; line-height: 1.15; white-space: normal }
  main .transport .copy { grid-area: 2 / 4 }
  main .transport .offer { grid-area: 1 / 4 }
}

.mirror { position: absolute; inset: 0; scale: -1 1 }
.floor { position: absolute; inset: var(--hem) 0 0; background: radial-gradient(ellipse 62% 115% at 50% 0, #b8642a, #57240f 55%, var(--night)) }

.the-end {
  position: absolute;
  inset: 70% auto auto 17%;
  margin: 0;
  color: #fff6dc;
  font-size: 2.2rem;
  font-style: italic;
  white-space: nowrap;
  animation: appear 1.5s;
}

.transport { display: flex; flex-wrap: wrap; gap: 0.75rem; align-items: center; justify-content: center; padding: 1rem }
.transport input { flex: 1 1 8rem; width: auto }
.transport .primary { min-width: 6.5rem }
.clock { color: var(--parchment); font-variant-numeric: tabular-nums; white-space: nowrap }

@media (orientation: landscape) {
  .the-end { inset: 20% auto auto 54%; color: var(--ink); font-size: 6.4cqw }
  /* However many rows this takes, they hang below the hem. */
  .transport {
    --below-hem: calc(100cqw * (var(--stage-height) - var(--cloth-height)) / var(--cloth-width));
    position: absolute;
    inset: calc(100% - var(--below-hem)) 0 auto;
    padding: 1.2cqw 2cqw;
  }
}

/* With room to spare there's one row, and the offer stands above it. A window that's no higher
   than this is laid out by sideways.css. */
@media (orientation: landscape) and (width > 720px) and (height > 520px) {
  .transport { inset: auto 0 0; flex-wrap: nowrap }
  .transport :global(.offer) { position: absolute; right: 2cqw; bottom: 100% }
}

/* A theme's slider could be lost among the crowd. */
@media (forced-colors: active) { .transport { background: Canvas } }

@keyframes appear { from { opacity: 0 } }

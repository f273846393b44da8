/* This covers just the part of the cloth that shows, wherever the stage has slid to. */
.curtain {
  /* stage.css keeps this from being inherited, so the curtain has to ask for it. */
  --slid: inherit;
  position: absolute;
  inset: 0 auto auto 0;
  width: 100cqw;
  height: var(--hem);
  overflow: hidden;
  translate: var(--slid);
  pointer-events: none;
}
.fan { position: absolute; inset: 0; width: 100%; height: 100%; fill: var(--ink); opacity: 0 }

.blackout {
  position: absolute;
  inset: 0;
  display: grid;
  place-content: center;
  background: var(--ink);
  color: var(--lamplight);
  text-align: center;
  opacity: 0;
}
.blackout small { font-size: max(0.8rem, 1.5cqw); letter-spacing: 0.3em; text-transform: uppercase }
.blackout strong { font-size: max(1.6rem, 4.6cqw); font-style: italic; font-weight: 400 }

.opening .fan { animation: withdraw 1.6s }
.opening .blackout { animation: lighten 1.2s }
.closing .fan { animation: loom 0.85s ease-in forwards }
.closing .blackout { color: #0000; animation: darken 0.85s forwards }

@keyframes loom {
  from { opacity: 1; transform: translateY(100%) rotate(-20deg) }
  45% { opacity: 1; transform: scale(1.1); filter: blur(0) }
  to { opacity: 1; transform: scale(6); filter: blur(3px) }
}
@keyframes withdraw {
  0%, 45% { opacity: 1; transform: scale(6); filter: blur(3px) }
  75% { opacity: 1; transform: scale(1.1); filter: blur(0) }
  to { opacity: 1; transform: translateY(110%) rotate(20deg) }
}
@keyframes darken { 0%, 60% { opacity: 0 } to { opacity: 1 } }
@keyframes lighten { 0%, 70% { opacity: 1 } }

@media (prefers-reduced-motion: reduce) { .fan { display: none } }

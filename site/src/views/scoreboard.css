.scoreboard { display: grid; grid-area: scores; grid-template-columns: repeat(3, minmax(0, 1fr)); gap: 8px; margin: 0 }

.scoreboard div {
  display: grid;
  grid-template-columns: 1fr auto auto;
  align-content: center;
  align-items: center;
  column-gap: 8px;
  height: 44px;
  padding: 0 12px;
  border-radius: 12px;
  background: color-mix(in srgb, var(--seat) 15%, var(--night));
  color: var(--seat);
  line-height: 1;
  white-space: nowrap;
}

dt { color: inherit; font-size: 15px; font-weight: 700 }
dd { margin: 0 }
.gain { color: var(--clear); font-size: 12.5px }
.total { grid-area: 1 / -2; justify-self: end; font-size: 24px; font-weight: 800; animation: pop 0.3s }
.par { grid-area: 2 / 1 / auto / -1; justify-self: start; color: var(--faint); font-size: 12.5px }

.rounds { display: flex; gap: 2px; margin: 0 auto; padding: 0; list-style: none }
li { display: flex; align-items: center; gap: 6px; margin: 0; padding: 5px 10px; border-radius: 20px; color: var(--faint); font-size: 13px }
li :global(svg) { width: 16px; height: 16px }
li.played :global(svg) { color: var(--clear) }
li[aria-current="step"] { background: var(--chalk); color: var(--ink); font-weight: 700 }

@media (max-width: 1240px) {
  li:not([aria-current="step"]) span { position: absolute; clip-path: inset(50%) }
}

@media (max-width: 600px) {
  .scoreboard div { grid-template-columns: 1fr auto; column-gap: 4px; padding: 0 9px }
  dt { font-size: 13px }
  .total { font-size: 20px }
  .par, .gain { font-size: 11px; line-height: 14px }
  /* A gain of two digits has no room between the name and the score. */
  .gain { grid-area: 2 / 2; justify-self: end }
  .rounds { order: 1; justify-content: center; width: 100% }
}

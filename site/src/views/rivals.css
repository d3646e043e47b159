.rivals { display: grid; width: 100%; grid-template-columns: repeat(auto-fit, minmax(min(100%, 340px), 1fr)); gap: 10px 14px }

header { display: flex; align-items: center; justify-content: space-between; gap: 8px }
hgroup { display: grid; gap: 2px }
.rival h2 { color: var(--seat); font-size: 18px }
hgroup p { display: flex; align-items: center; gap: 5px; margin: 0; color: var(--faint); font-size: 12.5px; line-height: 1.2 }
hgroup p :global(svg) { flex: none; width: 14px; height: 14px }

.roll { display: flex; flex: none; gap: 2px }
.roll button { width: 44px; height: 44px; padding: 0; border-radius: 50%; background: none; cursor: pointer; transition: translate 0.15s, opacity 0.15s }
.roll button :global(svg), .guess :global(svg) { width: 100%; height: 100% }
.roll .placed { opacity: 0.3 }
.roll [aria-pressed="true"] { translate: 0 -4px; opacity: 1; filter: drop-shadow(0 0 2px white) drop-shadow(0 0 8px var(--seat)) }
.tumbling :global(svg) { animation: tumble 0.7s ease-out backwards }

.hint { min-height: 1.3em; margin: 2px 0 4px; color: var(--faint); font-size: 12.5px; line-height: 1.3 }

ul { display: grid; gap: 2px; margin: 0; padding: 0; list-style: none }
li { --emblem: 34px; margin: 0; border-radius: 10px }
li:hover { background: var(--raised) }

.rival-card { display: flex; align-items: center; gap: 12px; width: 100%; padding: 2px 6px; border: 2px solid transparent; border-radius: 10px; white-space: normal }
button.rival-card { cursor: pointer }
.rival-card[aria-pressed="true"] { border-color: var(--seat) }

/* A guess keeps its dashed ring and its label, so that it can't be taken for a real plan. */
.guess {
  position: relative;
  display: grid;
  flex: none;
  place-items: center;
  width: 46px;
  height: 46px;
  padding: 3px;
  border: 1px dashed #666e9f;
  border-radius: 50%;
  color: var(--faint);
  font-size: 11px;
}

.guess.inviting, .guess.made, [aria-pressed="true"] .guess { border-color: var(--seat); color: var(--seat) }
.guess.made span { position: absolute; bottom: -4px; padding: 0 4px 1px; border-radius: 6px; background: var(--ink); color: var(--chalk); line-height: 1.1 }

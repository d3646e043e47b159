.tray { display: flex; flex-wrap: wrap; align-items: center; gap: 4px 14px }
.dice { display: flex; gap: 4px }
.prompt { flex: 1 1 150px; min-height: 3.9em; margin: 0; align-content: center; color: var(--faint); font-size: 13px; line-height: 1.3 }

.rolled {
  position: relative;
  width: 60px;
  height: 60px;
  padding: 0;
  border-radius: 50%;
  background: none;
  touch-action: none;
  transition: translate 0.15s, opacity 0.15s;
}

.tumbling .rolled { animation: tumble 0.6s cubic-bezier(0.2, 0.8, 0.3, 1.1) backwards }
.rolled :global(svg), .socket :global(svg) { width: 100%; height: 100%; cursor: grab; touch-action: none }
.rolled:hover { translate: 0 -2px }
.rolled.placed { opacity: 0.3 }
.rolled[aria-pressed="true"] { translate: 0 -5px; opacity: 1; filter: drop-shadow(0 0 2px white) drop-shadow(0 0 8px var(--seat)) }

/* A die wears a dot for each rival who rolled the same number. */
.ties { position: absolute; top: 0; right: 0; display: flex }
.ties i { width: 14px; height: 14px; margin-left: -3px; border: 2px solid var(--panel); border-radius: 50%; background: var(--seat) }

.dot-key { width: 100%; margin: 0; color: var(--faint); font-size: 12.5px; line-height: 1.3 }
.dot-key b { color: var(--seat); white-space: nowrap }
.dot-key i { display: inline-block; width: 10px; height: 10px; margin-inline-end: 3px; border-radius: 50%; background: var(--seat) }

.gadget-card {
  display: flex;
  flex: 1 0 auto;
  flex-wrap: wrap;
  align-content: center;
  align-items: center;
  gap: 0 12px;
  width: 100%;
  padding: 5px 10px;
  border: 2px solid transparent;
  border-radius: 12px;
  background: var(--raised);
  white-space: normal;
  cursor: pointer;
}

.gadget-card:hover, .gadget-card[aria-pressed="true"] { border-color: var(--seat) }

.socket {
  display: grid;
  flex: none;
  place-items: center;
  width: 50px;
  height: 50px;
  border-radius: 50%;
  outline: 2px dashed #666e9f;
  outline-offset: -5px;
  color: var(--faint);
  font-size: 12px;
}

.socket.inviting, [aria-pressed="true"] .socket { outline-color: var(--seat); color: var(--seat) }
.gadget-card .socket:has(.sr-only) { outline: none }
.socket :global(svg) { animation: pop 0.25s }

.carried { position: fixed; z-index: 2; width: 60px; translate: -50% -50%; rotate: -12deg; filter: drop-shadow(0 6px 6px rgb(0 0 0 / 0.5)); pointer-events: none }

/* In one column, the rivals' own dice are a screen further down. */
.rival-rolls { display: none }

@media (max-width: 960px) {
  .rival-rolls { display: flex; flex-wrap: wrap; gap: 0 16px; width: 100%; margin: 0; font-size: 13px }
  .rival-rolls span { color: var(--seat); white-space: nowrap }
  .rival-rolls b { font-size: 14px; word-spacing: 2px }
}

/* This keeps the dice, the cards and the button to about one screen. */
@media (max-width: 440px) {
  .prompt { order: 1; min-height: 2.6em }
  .gadget-card { --emblem: 30px; column-gap: 8px; padding: 3px 8px; font-size: 13px }
}

.emblem {
  display: inline-grid;
  flex: none;
  place-items: center;
  width: var(--emblem, 38px);
  height: var(--emblem, 38px);
  border-radius: 50%;
  background: var(--seat);
  color: var(--ink);
}

.emblem :global(svg) { width: 64%; height: 64% }

.about { display: grid; flex: 1; gap: 3px; min-width: 0; text-align: start }
.topic { color: var(--faint); font-weight: 400; line-height: 1.25 }
.topic strong { color: var(--chalk) }
.details { display: flex; flex-wrap: wrap; gap: 2px 12px; color: var(--faint); font-size: 12.5px; font-weight: 400 }

.length { display: flex; align-items: center; gap: 2px; min-width: 128px }
.length i { width: 9px; height: 11px; border-radius: 2px; background: var(--seat) }
.length span { margin-inline-start: 4px; color: var(--chalk) }

.blind-spots { --emblem: 20px; display: flex; align-items: center; gap: 4px }
.blind-spots > :global(svg) { width: 14px; height: 14px }

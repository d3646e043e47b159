.controls { display: flex; flex-wrap: wrap; align-items: center; gap: 6px 8px; margin-bottom: 4px }
.controls button { min-width: 92px; border: 0; background: var(--raised) }
.controls > :global(ul) { margin-inline-start: auto }

.imagined { outline: 2px dashed var(--faint); outline-offset: -2px }
.rehearsal { display: flex; flex-direction: column; grid-area: scores; gap: 10px }
.rehearsal header { display: flex; align-items: center; justify-content: space-between; gap: 8px; padding: 6px 6px 6px 14px; border-radius: 16px; background: var(--panel) }
.rehearsal .eyebrow { color: var(--chalk) }
.rehearsal .go { font-size: 14px }
.eyebrow { margin: 0; color: var(--faint); font-size: 13px; font-weight: 700 }

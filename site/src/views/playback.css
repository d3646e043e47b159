.controls { display: flex; flex-wrap: wrap; align-items: center; gap: 6px 8px; margin-bottom: 4px }
.controls button { min-width: 92px; border: 0; background: var(--raised) }
.controls > :global(ul) { margin-inline-start: auto }

.rivals { display: grid; grid-template-columns: repeat(auto-fit, minmax(min(100%, 340px), 1fr)); gap: 10px 14px }

header { display: flex; align-items: center; justify-content: space-between; gap: 8px; margin-bottom: 8px }
hgroup { display: grid; gap: 2px }
.rival h2 { color: var(--seat); font-size: 18px }
hgroup p { display: flex; align-items: center; gap: 5px; margin: 0; color: var(--faint); font-size: 12.5px; line-height: 1.2 }
hgroup p :global(svg) { flex: none; width: 14px; height: 14px }

.roll { display: flex; flex: none; gap: 2px }
.tumbling :global(svg) { animation: tumble 0.7s ease-out backwards }

ul { display: grid; gap: 2px; margin: 0; padding: 0; list-style: none }
li { --emblem: 34px; display: flex; align-items: center; gap: 12px; margin: 0; padding: 6px 8px; border-radius: 10px }
li:hover { background: var(--raised) }

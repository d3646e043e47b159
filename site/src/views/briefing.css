.briefing { display: flex; flex: 1; flex-direction: column; gap: 4px; padding: 6px 6px 4px }
p { margin: 0; color: var(--faint) }
ul { display: grid; flex: 1; align-content: space-evenly; gap: 10px; margin: 8px 0 0; padding: 0; list-style: none }
li { display: flex; align-items: center; gap: 14px; margin: 0; color: var(--faint); line-height: 1.35 }
b { display: block; color: var(--chalk) }

li :global(svg) {
  box-sizing: content-box;
  flex: none;
  width: 26px;
  height: 26px;
  padding: 10px;
  border-radius: 12px;
  background: var(--raised);
  color: var(--seat);
}

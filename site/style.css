@import "stet/look";

@palette { color: #ffc53d; gray: cool }

:root {
  --radius: 10px;
  --font-sans: ui-rounded, "Avenir Next", "Segoe UI", system-ui, "Liberation Sans", sans-serif;
  --font-heading: var(--font-sans);
  --night: #12152a;
  --panel: #1d2240;
  --raised: #2a3057;
  --ink: #1b1830;
  --chalk: #f4f1ff;
  --faint: #a9b0d6;
  --brick: #c8502f;
  --crash: #ff5d6c;
  --clear: #7be495;
}

body { background: var(--night); color: var(--chalk) }

dialog :is(input, select) { background-color: var(--night) }
dialog { --input: #666e9f; background: var(--panel); color: var(--chalk) }

/* Whatever belongs to a player takes its color from --seat. */
.seat-0 { --seat: #ffc53d }
.seat-1 { --seat: #4fd8c4 }
.seat-2 { --seat: #b79bff }

@media (prefers-reduced-motion: reduce) {
  *, ::before, ::after { animation: none !important; transition: none !important }
}

/* Every screen fills the same three areas of the page's grid. */
.map-area { grid-area: map; align-content: center }
.side-area { grid-area: side; display: flex; flex-direction: column; gap: 8px }
.wide-area { grid-area: wide }

.panel { padding: 12px 14px; border-radius: 16px; background: var(--panel) }
.panel h2 { margin: 0; font-size: 22px; font-weight: 800; line-height: 1.2 }
.caption { min-height: 1.4em; margin: 0; color: var(--faint); text-align: center }

/* The caption keeps its height as its words change, so that nothing moves under the pointer. */
@media (max-width: 1240px) {
  .caption { min-height: 2.6em; font-size: 13px; line-height: 1.3 }
}

/* A what-if and a rehearsal are framed and labeled, since they don't count. */
.imagined { outline: 2px dashed var(--faint); outline-offset: -2px }
.eyebrow { margin: 0; color: var(--faint); font-size: 13px; font-weight: 700 }

/* The button that moves the game on. */
button.go {
  flex: none;
  min-height: 44px;
  border: 0;
  border-radius: 12px;
  background: var(--seat, var(--chalk));
  color: var(--ink);
  font-size: 16px;
  font-weight: 800;
}

button.go:hover:enabled { filter: brightness(1.08) }
button.go:disabled { background: var(--raised); color: var(--faint) }

@keyframes pop { from { scale: 1.5; opacity: 0 } }
@keyframes tumble { from { translate: 90px -24px; rotate: 400deg; scale: 0.5; opacity: 0 } }

@import "stet/look";

@palette { color: #ffc53d; gray: cool }

:root {
  --radius: 10px;
  --font-sans: ui-rounded, "Avenir Next", "Segoe UI", system-ui, "Liberation Sans", sans-serif;
  --font-heading: var(--font-sans);
  --night: #12152a;
  --panel: #1d2240;
  --raised: #2a3057;
  --ink: #1b1830;
  --chalk: #f4f1ff;
  --faint: #a9b0d6;
  --brick: #c8502f;
  --crash: #ff5d6c;
  --clear: #7be495;
}

body { background: var(--night); color: var(--chalk) }

/* Whatever belongs to a player takes its color from --seat. */
.seat-0 { --seat: #ffc53d }
.seat-1 { --seat: #4fd8c4 }
.seat-2 { --seat: #b79bff }

@media (prefers-reduced-motion: reduce) {
  *, ::before, ::after { animation: none !important; transition: none !important }
}

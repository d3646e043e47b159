text { fill: var(--ink); font-size: 15px; font-weight: 800; text-anchor: middle }

.status-badge circle { stroke: var(--ink); stroke-width: 2 }
.held { filter: grayscale(1) }
.paused { fill: var(--chalk) }
.delivered { fill: var(--clear) }
.two-digits { font-size: 13.5px }
.lost { fill: var(--crash) }
.mark { stroke: var(--ink); stroke-width: 3; stroke-linecap: round }

.bubble { fill: var(--ink); animation: pop 0.2s }
.bubble rect { stroke: white; stroke-width: 1.5 }
.bubble text { fill: white; font-weight: 600 }
.bubble.garbled { fill: #c8102e; animation: rattle 0.18s 4 }

/* In a low window, the house shrinks to leave the timeline in view. */
@media (min-width: 961px) {
  .map-area > :global(svg) { max-height: max(290px, 100dvh - 378px) }
}

@media (max-width: 600px) {
  .bubble { scale: 1.35 }
}

@keyframes rattle {
  25% { rotate: -4deg }
  75% { rotate: 4deg }
}

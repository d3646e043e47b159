.track { position: relative; container-type: inline-size; border-radius: 6px; cursor: ew-resize; touch-action: pan-y }
.track > :global(*) { pointer-events: none }
.track > :global(svg) { display: block }
.track input { position: absolute; inset: 0; width: 100%; max-width: none; height: 100%; margin: 0; opacity: 0 }
.track:has(:focus-visible) { outline: 2px solid var(--chalk); outline-offset: 2px }

/* Just past the last slot is the end of the round. */
.track::after { position: absolute; inset: 0 auto 0 100%; width: calc(50% / var(--slots)); content: "" }

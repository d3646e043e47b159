.trying { display: flex; flex-wrap: wrap; align-items: center; gap: 8px 14px }
.try-buttons { display: flex; gap: 8px }
.try-buttons button { border: 0; background: var(--raised) }

.guess-tag rect { fill: var(--ink) }
.guess-tag text { fill: var(--chalk); font-size: 13px; text-anchor: middle }

/* The expected points can then stick anywhere along the page, and the focus stays clear of them. */
@media (max-width: 960px) {
  .trying { display: contents }
  .try-buttons button { flex: 1; min-height: 44px }
  .side-area :global(button), .trying :global(button) { scroll-margin-block: 36px }
}

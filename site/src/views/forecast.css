/* This has its room even while it's empty, so that the cards stay put as the dice come and go. */
.card-odds { width: 100%; min-height: 1.3em; color: var(--faint); font-size: 12.5px; font-weight: 400; line-height: 1.3; text-align: start }
.through { margin-inline-end: 6px; color: var(--chalk); white-space: nowrap }
.dangers { color: #ffb3ba }

.expectation { flex: 1; margin: 0; padding-inline: 14px; color: var(--faint) }
.expectation.known { color: var(--chalk); font-size: 16px; font-weight: 800 }

/* In one column, the expected points stay in view from the house down to the last rival. */
@media (max-width: 960px) {
  .expectation { flex: none; padding: 4px 0; border-block: 1px solid transparent; font-size: 14px; text-align: center }
  .expectation.known { position: sticky; z-index: 1; inset-block: 0; border-color: #666e9f; background: var(--night); font-size: 14px }
}

@media (max-width: 520px) {
  .card-odds { min-height: 2.6em; align-content: center }
}

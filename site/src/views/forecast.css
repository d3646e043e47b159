/* This has its room even while it's empty, so that the cards stay put as the dice come and go. */
.card-odds { width: 100%; min-height: 1.3em; color: var(--faint); font-size: 12.5px; font-weight: 400; line-height: 1.3; text-align: start }
.through { margin-inline-end: 6px; color: var(--chalk); white-space: nowrap }
.dangers { color: #ffb3ba }

.expectation { flex: 1; margin: 0; padding-inline: 14px; color: var(--faint) }
.expectation.known { color: var(--chalk); font-size: 16px; font-weight: 800 }

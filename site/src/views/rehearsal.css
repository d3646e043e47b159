.rehearsal { display: flex; flex-direction: column; grid-area: scores; gap: 10px }
.rehearsal header { display: flex; align-items: center; justify-content: space-between; gap: 8px; padding: 6px 6px 6px 14px; border-radius: 16px; background: var(--panel) }
.rehearsal .eyebrow { color: var(--chalk) }
.rehearsal .go { font-size: 14px }

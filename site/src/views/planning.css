.trying { display: flex; flex-wrap: wrap; align-items: center; gap: 8px 14px }
.try-buttons { display: flex; gap: 8px }
.try-buttons button { border: 0; background: var(--raised) }

.guess-tag rect { fill: var(--ink) }
.guess-tag text { fill: var(--chalk); font-size: 13px; text-anchor: middle }

.help { width: 640px; max-width: calc(100vw - 20px) }
h2 { margin: 0; outline: none }
h3 { margin: 14px 0 0 }
p { margin: 4px 0 0; color: var(--faint) }
b { color: var(--chalk) }

figure { display: flex; flex-wrap: wrap; align-items: center; gap: 4px 16px; margin: 8px 0 0; padding: 8px 12px; border-radius: 10px; background: var(--night) }
figcaption { flex: 1 1 160px; margin: 0; color: var(--chalk); font-size: 13px }
svg { width: 310px; max-width: 100% }
text, rect { fill: var(--seat); font-size: 13px }
.holding { fill: #6f78ab }
.clashing { fill: var(--crash) }

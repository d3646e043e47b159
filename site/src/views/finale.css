.panel .verdict { display: flex; align-items: center; justify-content: center; gap: 14px; padding: 14px 0 4px; color: var(--seat); font-size: 32px; outline: none }
.verdict :global(svg) { flex: none; width: 44px; height: 44px; animation: tumble 0.9s ease-out }

.awards { display: grid; flex: 1; align-content: space-evenly; gap: 10px; margin: 0; padding: 6px; list-style: none }
.awards li { --emblem: 46px; display: flex; align-items: center; gap: 14px; margin: 0; color: var(--faint) }
.holders { display: flex; flex: none; flex-wrap: wrap; justify-content: center; gap: 2px; width: 58px }
.holders.shared { --emblem: 28px }
.awards b { display: block; color: var(--chalk) }

.wide-area { --background: var(--panel); --card: var(--panel); --muted: var(--raised); --border: var(--raised); --row-background: var(--panel) }
.wide-area :global(td[class*="seat-"]) { color: var(--seat); font-weight: 700 }
.wide-area :global(td.headline) { white-space: normal }

.timeline { display: grid; grid-template-columns: auto minmax(0, 1fr) 34px; gap: 8px }

/* These line up with ruler_height and lane_height. */
ol { margin: 16px 0 0; padding: 0; list-style: none; font-size: 13px }
ol li { --emblem: 21px; display: flex; align-items: center; gap: 7px; height: 25px; margin: 0 }
.results .scored { color: var(--clear); animation: pop 0.3s }
.results .spoiled { color: var(--crash); animation: pop 0.3s }

.ruler { fill: var(--faint); font-size: 11px; text-anchor: middle }
.groove { fill: var(--seat); opacity: 0.07 }
.jam { fill: var(--crash); opacity: 0.2 }
.playhead { fill: none; stroke: var(--chalk); stroke-width: 1.5 }
.counting { fill: var(--seat); font-size: 12px; text-anchor: middle }
.tick { display: none; fill: var(--seat) }
.holding { fill: #6f78ab }
.talking { fill: var(--seat) }
.wasted .talking { fill-opacity: 0.25; stroke: var(--seat); stroke-opacity: 0.6 }
.clashing { fill: var(--crash) }
.bolt { fill: var(--ink) }

/* A narrow track has no room for the numbers, so a count is shown by dots. */
@container (max-width: 560px) {
  .cell.counting { display: none }
  .tick { display: block }
}

@media (max-width: 600px) {
  .timeline { grid-template-columns: auto minmax(0, 1fr) 28px; gap: 5px }
  .names li > span:last-child { position: absolute; clip-path: inset(50%); width: 1px; overflow: hidden }
}

.legend { display: flex; flex-wrap: wrap; gap: 2px 16px; margin: 0; padding: 0; list-style: none; color: var(--faint); font-size: 12.5px }
.legend li { display: flex; align-items: center; gap: 6px; margin: 0 }
.key.counting { color: var(--chalk) }
.key.holding { width: 18px; height: 3px; background: #6f78ab }
.key.talking, .key.clashing, .key.spoiled { width: 18px; height: 13px; border-radius: 3px; background: var(--chalk) }
.key.clashing { background: var(--crash) }
.key.spoiled { border: 1px solid var(--faint); background: #ffffff30 }

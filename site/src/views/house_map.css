.house { display: block; width: 100%; overflow: visible; user-select: none }

.floor { fill: #f0ddbb }
.floor.bedroom, .floor.study { fill: #ead2b0 }
.floor.playroom, .floor.hall { fill: #f5e7cb }
.floor.kitchen { fill: #eef0dc }
.floor.bathroom, .floor.laundry { fill: #dcebec }
.floor.garage { fill: #dcd9d6 }
.joint { fill: none; stroke: rgb(110 80 40 / 0.14) }

.room-name {
  fill: #6f5b43;
  font-size: 11px;
  font-weight: 700;
  letter-spacing: 0.08em;
  text-anchor: middle;
  text-transform: uppercase;
}

.outer-wall { fill: none; stroke: #3b3350; stroke-width: 8 }
.plaster { stroke: #968a85; stroke-width: 3.5; stroke-linecap: round }
.threshold { stroke: #968a85; stroke-dasharray: 2 4 }
.brick-outline { fill: none; stroke: #6e2410 }
.clay { fill: var(--brick) }
.mortar { fill: none; stroke: #f6cdb2; stroke-width: 1.2 }

.token { color: var(--ink); outline: none }
.disc { fill: var(--seat); stroke: var(--ink); stroke-width: 2.5; filter: drop-shadow(0 3px 0 rgb(27 24 48 / 0.3)) }
.token:focus-visible .disc { stroke: #1450e6; stroke-width: 6 }

.gadget-name {
  fill: var(--ink);
  font-size: 14px;
  font-weight: 700;
  text-anchor: middle;
  paint-order: stroke;
  stroke: #fbf3e2;
  stroke-width: 4;
  stroke-linejoin: round;
}

/* On a phone the plan is under half its size, so the gadgets are drawn larger. */
@media (max-width: 600px) {
  .piece { scale: 1.45 }
  .room-name { font-size: 15px; letter-spacing: 0 }
}

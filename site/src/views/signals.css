.shadows { fill: #1b1440; opacity: 0.45 }
.shadows.faint { opacity: 0.3 }
.heard { stroke: #2b8a4b; opacity: 0.55 }
.unheard { stroke: #e11d35; stroke-width: 3; stroke-dasharray: 2 7; stroke-linecap: round }

.ripples circle {
  fill: none;
  stroke: color-mix(in srgb, var(--seat) 80%, var(--ink));
  stroke-width: 16;
  opacity: 0;
  transform-box: fill-box;
  transform-origin: center;
  animation: spread 2s linear infinite;
}

.spark {
  fill: none;
  stroke: #e11d35;
  stroke-width: 5;
  stroke-linejoin: round;
  filter: drop-shadow(0 0 2px white);
}

@keyframes spread {
  from { scale: 0.03; opacity: 1 }
  to { scale: 1; opacity: 0 }
}

h2 { margin: 0 }
.sitters { display: grid; gap: 8px }
b { color: var(--seat) }

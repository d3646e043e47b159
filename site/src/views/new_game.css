h2, .alert { margin: 0 }
.sitters { display: grid; gap: 8px }
b { color: var(--seat) }

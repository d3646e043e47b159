.what-if { display: flex; align-items: center; gap: 10px; padding-inline-start: 12px; color: var(--seat) }
.what-if > :global(svg) { flex: none; width: 22px; height: 22px }
p { flex: 1; margin: 0; font-size: 13px; line-height: 1.3 }
button { flex: none; border: 0; background: var(--raised) }

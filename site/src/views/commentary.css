h2[role="status"] { font-size: 19px }

/* The list scrolls, so that a long story doesn't push the timeline down. */
.commentary { display: grid; flex: 1 1 0; align-content: start; gap: 5px; min-height: 150px; margin: 0; padding: 0; overflow-y: auto; list-style: none; scrollbar-width: thin }
li { margin: 0; animation: slide-in 0.3s }
.nothing { color: var(--faint) }

button {
  --emblem: 26px;
  display: flex;
  align-items: center;
  gap: 10px;
  width: 100%;
  padding: 6px 10px;
  border-radius: 10px;
  outline-offset: -2px;
  background: var(--raised);
  text-align: start;
  white-space: normal;
  cursor: pointer;
}

button:hover { filter: brightness(1.2) }
button.crash { background: color-mix(in srgb, var(--crash) 17%, var(--panel)) }
.words { display: grid; flex: 1; line-height: 1.3 }
.crash .title { font-weight: 700 }
small { color: #d9c6dc; font-size: 12.5px }
b { color: var(--clear); white-space: nowrap }
.crash b { color: #ff8d97; font-size: 12.5px }

@keyframes slide-in { from { translate: 0 8px; opacity: 0 } }

@media (max-width: 960px) {
  .commentary { flex: none; min-height: 0 }
}

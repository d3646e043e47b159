.app { max-width: 1400px; min-height: 100dvh; margin: auto; padding: 0 20px 8px; overflow-x: clip; background: var(--night) }

/* The wait is usually too short to be worth a flash of words. */
.loading { margin: 0; padding-top: 40dvh; color: var(--faint); text-align: center; animation: pop 0.3s 0.5s backwards }

header { display: flex; flex-wrap: wrap; align-items: center; gap: 6px 24px; padding: 8px 0 }
h1 { display: flex; align-items: center; gap: 6px; margin: 0; font-size: 19px; font-weight: 800 }
h1 img { width: 30px }

.tools { display: flex; gap: 2px }

main {
  display: grid;
  grid-template: "map scores" auto "map side" 1fr "wide wide" auto / minmax(0, 7fr) minmax(0, 5fr);
  gap: 10px 14px;
}

@media (max-width: 1160px) {
  main { grid-template-columns: repeat(2, minmax(0, 1fr)) }
}

@media (max-width: 960px) {
  .app { padding-inline: 10px }
  main { display: flex; flex-direction: column }
}

@media (max-width: 760px) {
  header { justify-content: space-between; column-gap: 4px }
  h1 { font-size: 16px }
  .tools span { position: absolute; clip-path: inset(50%); width: 1px; overflow: hidden }
}

/* The title and the buttons share a row, and the rounds have the second. */
@media (max-width: 600px) {
  h1 { flex: 1; font-size: 14px }
  h1 img { width: 24px }
}

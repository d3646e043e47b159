.app { max-width: 1400px; min-height: 100dvh; margin: auto; padding: 0 20px 16px; background: var(--night) }

header { display: flex; flex-wrap: wrap; align-items: center; gap: 6px 24px; padding: 10px 0 }
h1 { margin: 0; font-size: 20px; font-weight: 800 }

main {
  display: grid;
  grid-template: "map scores" auto "map side" 1fr "wide wide" auto / minmax(0, 7fr) minmax(0, 5fr);
  gap: 10px 14px;
}

@media (max-width: 960px) {
  .app { padding-inline: 10px }
  main { display: flex; flex-direction: column }
}

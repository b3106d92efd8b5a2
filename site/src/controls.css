.slider { display: grid; grid-template-columns: 7em minmax(0, 1fr) 4em; align-items: center; gap: 8px; min-height: 28px; font-size: 0.8125rem; color: var(--faint); white-space: nowrap }
input { width: 100%; min-width: 0; margin: 0; accent-color: var(--gold) }
.reading { color: var(--cream); text-align: end; font-variant-numeric: tabular-nums }
footer { display: flex; align-items: center; justify-content: space-between; margin-top: 6px }
footer button { min-width: 55% }
.start { color: var(--faint); font-size: 0.8125rem }
b { color: var(--voice) }

.panel { display: grid; gap: 6px; padding-block: 10px; font-size: 0.8125rem }
header { display: flex; align-items: center; justify-content: space-between; margin-inline-end: -6px }
h2 { margin: 0; font-family: var(--font-heading); font-size: 1.1rem }
.choices { display: grid; grid-template-columns: minmax(0, 3fr) minmax(0, 4fr); gap: 8px }
.choices label { gap: 2px; color: var(--faint); font-size: inherit; font-weight: 400 }
select { width: 100%; color: var(--cream) }

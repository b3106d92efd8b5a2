.panel { display: grid; gap: 6px; padding-block: 10px; font-size: 0.8125rem }
header { display: flex; align-items: center; justify-content: space-between; margin-inline-end: -6px }
.choices { display: grid; grid-template-columns: minmax(0, 3fr) minmax(0, 4fr); gap: 8px }
.choices label { gap: 2px; color: var(--faint); font-size: inherit; font-weight: 400 }
select { width: 100%; color: var(--cream) }

ol { margin: 0; padding: 0; list-style: none; counter-reset: awning; outline: none }
li { display: flex; align-items: center; margin: 0 -6px 0 0 }
li::before { counter-increment: awning; content: counter(awning); width: 1.4em; color: var(--gold); font-weight: 700 }
.ends { flex: 1; font-variant-numeric: tabular-nums }

.end-fields { display: grid; grid-template-columns: repeat(2, minmax(0, 1fr)); gap: 10px }
input { width: 100% }

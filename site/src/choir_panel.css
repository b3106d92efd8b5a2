.choir { display: flex; flex: 1; flex-direction: column; gap: 6px; padding-block: 10px }
header { display: flex; align-items: baseline; justify-content: space-between }
p, .voices { margin: 0; color: var(--faint); font-size: 0.8125rem }

ul { display: grid; grid-template-columns: repeat(2, minmax(0, 1fr)); gap: 3px 4px; margin: 0; padding: 0; list-style: none }
li { margin: 0 }
label { display: grid; grid-template-columns: auto minmax(0, 1fr); gap: 0 6px; align-items: center; line-height: 1.2; white-space: nowrap; cursor: pointer }
input { grid-row: span 2; margin: 0 }
.title { white-space: normal; overflow-wrap: anywhere; font-size: 0.8125rem }
.scores { grid-column: 2; color: var(--faint); font-size: 0.6875rem; font-weight: 400 }

footer { display: flex; gap: 6px; margin-top: auto }
footer button:not(.ghost) { flex: 1 }

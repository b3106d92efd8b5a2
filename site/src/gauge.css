/* This keeps its height when it's empty, so that nothing moves as the gauge comes and goes. */
.instruments { display: grid; grid-template-rows: 1.375rem 1.5rem; margin-top: 4px; font-size: 0.8125rem; white-space: nowrap; outline: none }

/* The columns are fixed, so that the figures hold still while the dart flies. */
.gauge { display: grid; grid-template-columns: 4.75em 5.6em 4.8em auto; align-items: center; column-gap: 8px; font-variant-numeric: tabular-nums }
.airspeed { font-weight: 700 }
.register { border-radius: 4px; background: var(--voice); color: var(--night); font-weight: 600; text-align: center }
.shortfall { color: var(--faint) }

.slider { display: grid; grid-template-columns: 4.75em minmax(0, 1fr); align-items: center; gap: 8px; color: var(--faint) }
input { width: 100%; max-width: none; min-width: 0; height: 100%; margin: 0; accent-color: var(--gold) }

@media (max-width: 480px) {
  .instruments { grid-template-rows: 2.75rem 2rem }
  .gauge { grid-template-columns: 4.75em auto; grid-template-rows: 1fr 1fr }
}

/* This keeps its height when it's empty, so that nothing moves as the gauge comes and goes. */
.instruments { display: grid; grid-template-rows: 22px; font-size: 0.8125rem; white-space: nowrap }

/* The columns are fixed, so that the figures hold still while the dart flies. */
.gauge { display: grid; grid-template-columns: 62px 5.6em 4.8em auto; align-items: center; column-gap: 8px; font-variant-numeric: tabular-nums }
.airspeed { font-weight: 700 }
.register { border-radius: 4px; background: var(--voice); color: var(--night); font-weight: 600; text-align: center }
.shortfall { color: var(--faint) }

@media (max-width: 480px) {
  .instruments { grid-template-rows: 44px }
  .gauge { grid-template-columns: 62px auto; grid-template-rows: 1fr 1fr }
}

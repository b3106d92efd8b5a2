/* This covers the square above the ground, which is twice as wide as it's high. */
.handles { position: absolute; inset: 0 0 auto; aspect-ratio: 2; pointer-events: none }
.handle { --size: 13px; position: absolute; display: grid; place-content: center; width: var(--size); height: var(--size); min-height: 0; padding: 0; translate: -50% 50%; border: 2px solid var(--night); border-radius: 50%; background: var(--gold); color: var(--night); font-size: 0.75rem; font-weight: 700; line-height: 1 }
.whole { --size: 21px }
.handle:focus-visible { z-index: 1; outline: 3px solid var(--cream); outline-offset: 1px }

.outline { fill: none; stroke: var(--cream); stroke-width: 8; stroke-linecap: round; opacity: 0.85 }
.outline.refused { stroke: #ff6a5c; stroke-dasharray: 4 14 }

.remarks { position: absolute; inset: 14% 8px auto; display: grid; justify-items: center; gap: 2px; pointer-events: none }
.remarks p { margin: 0; padding: 3px 12px; border-radius: 12px; background: #14132be6; font-size: 0.8125rem; font-variant-numeric: tabular-nums; text-align: center }

@media (max-width: 860px) {
  .handle { --size: 10px; border-width: 1px; font-size: 0.625rem }
  .whole { --size: 14px }
  .remarks { top: 4px; z-index: 1 }
  .remarks p { font-size: 0.75rem }
}

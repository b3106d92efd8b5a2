.page {
  --page-padding: 16px;
  --desk-width: 316px;
  --desk-gap: 12px;
  --beside-picture: calc(var(--desk-width) + var(--desk-gap) + 2 * var(--page-padding));

  /* The header and the chart's panel take about 330px with their gaps, and the rest is to spare. */
  --above-and-below-picture: 355px;

  /* The page is no wider than lets the square, the chart and the gauge share one screen. */
  max-width: max(1100px, (100dvh - var(--above-and-below-picture)) * var(--picture-shape) + var(--beside-picture));
  margin: 0 auto;
  padding: 8px var(--page-padding) 32px;
}

header { display: flex; flex-wrap: wrap; align-items: center; justify-content: space-between; gap: 0 16px }
h1 { margin: 0; font-size: clamp(1.1rem, 5.5vw, 1.4rem); font-weight: 600; white-space: nowrap }
.tools { display: flex }
h1 em { color: var(--gold) }

.game { display: grid; grid-template-columns: minmax(0, 1fr) var(--desk-width); gap: var(--desk-gap); margin-top: 8px; padding: 0 }
.stage, .desk { display: flex; flex-direction: column; gap: 10px; min-width: 0 }

@media (max-width: 860px) {
  .page { padding-inline: 8px }
  .game { display: flex; flex-direction: column; gap: 10px }
  .stage, .desk { display: contents }
}

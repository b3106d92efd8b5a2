/* The page is no wider than lets the square, the chart and the gauge share one screen. */
.page { max-width: max(1100px, calc((100dvh - 355px) * 1.92 + 360px)); margin: 0 auto; padding: 8px 16px 32px }

header { display: flex; flex-wrap: wrap; align-items: center; justify-content: space-between; gap: 0 16px }
h1 { margin: 0; font-size: clamp(1.1rem, 5.5vw, 1.4rem); font-weight: 600; white-space: nowrap }
.tools { display: flex }
h1 em { color: var(--gold) }

.game { display: grid; grid-template-columns: minmax(0, 1fr) 316px; gap: 12px; margin-top: 8px; padding: 0 }
.stage, .desk { display: flex; flex-direction: column; gap: 10px; min-width: 0 }

@media (max-width: 860px) {
  .page { padding-inline: 8px }
  .game { display: flex; flex-direction: column; gap: 10px }
  .stage, .desk { display: contents }
}

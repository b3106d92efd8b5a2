.help { width: min(620px, 100vw - 24px); max-width: none; color: var(--cream) }
.help > :global(*) { margin-block: 0 }
header { display: flex; align-items: center; justify-content: space-between }
.heading { font-size: 1.4rem }
.help h3 { margin: 14px 0 2px; color: var(--gold); font-size: 0.95rem }
p { font-size: 0.875rem }

.help .ladder { margin-top: 8px; padding: 0; list-style: none; font-size: 0.8125rem }
.ladder li { display: grid; grid-template-columns: 4em minmax(0, 1fr) 17em; align-items: center; gap: 0 10px; margin: 0 }
b { color: var(--voice) }
.range { display: flex }
.range span { height: 10px; background: var(--voice) }
.range .held { opacity: 0.35 }
.speeds { color: var(--faint) }

@media (max-width: 560px) {
  .ladder li { grid-template-columns: 4em minmax(0, 1fr) }
  .speeds { grid-column: 2 }
}

@media (forced-colors: active) {
  .range span { forced-color-adjust: none; background: CanvasText }
  .range .held { opacity: 0.45 }
}

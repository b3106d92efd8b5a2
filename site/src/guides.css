/* A gust crosses the square at the wind's own speed. */
.gusts path { fill: none; stroke: #fff; stroke-width: 1.5; stroke-linecap: round; opacity: 0.25; animation: blow 6.7s linear infinite }
.leftward path { animation-direction: reverse }
@keyframes blow { to { transform: translateX(1070px) } }
@media (prefers-reduced-motion: reduce) { .gusts path { animation: none } }

.wind, .instructions { position: absolute; margin: 0; padding: 5px 14px; border-radius: 99px; background: #14132bcc; font-size: 0.8125rem; pointer-events: none; white-space: nowrap }
.wind { bottom: 2px; left: 50%; translate: -50% 0; display: flex; align-items: center; gap: 6px; padding-block: 2px }

.instructions { top: 10px; left: 50%; translate: -50% 0; display: flex; flex-wrap: wrap; gap: 0 18px; width: max-content; max-width: calc(100% - 20px); border-radius: 16px; list-style: none; counter-reset: step }
.instructions li { margin: 0 }
.instructions li::before { counter-increment: step; content: counter(step); margin-inline-end: 6px; color: var(--gold); font-weight: 700 }

/* They step down out of a marker's way. */
:global(.picture):has(.marker) + .instructions { top: calc(13px + 1.125rem) }

/* At either side the height stops short, to stay in the picture, and the pointer slides along it. */
.marker { position: absolute; inset: 0 0 auto; pointer-events: none }
.marker span { position: absolute; left: clamp(0px, var(--across) - var(--wide) / 2, 100% - var(--wide)); width: var(--wide); background: var(--voice) }
.pointer { --wide: 8px; top: 4px; height: 9px; clip-path: polygon(50% 0, 100% 66%, 100% 100%, 0 100%, 0 66%) }
.height { --wide: 3.2em; top: 10px; border-radius: 4px; color: var(--night); font-size: 0.8125rem; font-weight: 700; line-height: 1.125rem; text-align: center; white-space: nowrap }

/* This stops short of the edges too, and is over the workshop's handles, since darts bounce there.
   It's hollow, to show which side of an awning the trail is on. */
.moment-dot { position: absolute; left: clamp(7px, var(--across), 100% - 7px); top: max(7px, var(--down)); z-index: 1; width: 14px; height: 14px; translate: -50% -50%; border: 1.5px solid var(--voice); border-radius: 50%; box-shadow: 0 0 0 1px var(--cream); pointer-events: none }

/* The picture keeps its colors in a high-contrast theme, so these have to as well. */
.marker, .moment-dot { forced-color-adjust: none }

.hinted-path, .hinted-spot circle { fill: none; stroke: var(--cream); stroke-linejoin: round }
.hinted-path { stroke-width: 12; stroke-linecap: round; opacity: 0.2 }
.hinted-spot circle { stroke-width: 2; stroke-dasharray: 5 4 }
.hinted-spot text { fill: var(--cream); stroke: var(--night); stroke-width: 3; paint-order: stroke; font-size: 14px; text-anchor: middle }

@media (max-width: 860px) {
  .instructions { position: static; translate: none; gap: 0 14px; width: auto; max-width: none; padding: 8px 12px; border-radius: 0; background: var(--panel); white-space: normal }
  .wind { top: 4px; bottom: auto; font-size: 0.6875rem }

  /* The sign steps down out of a marker's way. */
  .marker ~ .wind { top: calc(13px + 1.125rem) }
}

.panel { padding: 8px 14px }
header { display: flex; flex-wrap: wrap; align-items: center; gap: 4px 16px }
.no-phrase { color: var(--faint); font-size: 0.8125rem; line-height: 26px }
.dare { margin-inline-start: auto }

.legends { display: grid; flex: 1 }
.legend { grid-area: 1 / 1; display: flex; flex-wrap: wrap; gap: 0 16px; margin: 0; padding: 0; list-style: none; color: var(--faint); font-size: 0.8125rem }
.legend li { display: flex; align-items: center; gap: 6px; margin: 0 }
.legend li::before { content: ""; width: 22px; border-top: 2.5px solid var(--cream); border-radius: 6px }
.legend .phrase::before { border-width: 11px; opacity: 0.35 }
.legend .preview::before { border-top-style: dotted; border-radius: 0 }

.plot { position: relative; height: 150px; margin: 6px 4px 18px 70px; font-size: 0.75rem }
.plot > * { position: absolute }
svg { inset: 0; width: 100%; height: 100%; overflow: visible }

.level { left: 0; right: 0; border-top: 1px solid color-mix(in srgb, var(--voice) 22%, transparent) }
.level span { position: absolute; right: calc(100% + 10px); translate: 0 -55%; color: var(--voice); white-space: nowrap }
.level small { color: var(--faint); font-size: 0.625rem }
.second { top: 0; bottom: 0; border-left: 1px solid #ffffff12 }
.second span { position: absolute; top: 100%; translate: -50% 1px; color: var(--faint); white-space: nowrap }

polyline, path { fill: none; stroke: var(--voice, var(--cream)); stroke-linecap: round; stroke-linejoin: round; vector-effect: non-scaling-stroke }
g.phrase { opacity: 0.5; stroke-width: 12 }
g.solo { stroke-width: 2.5; filter: drop-shadow(0 0 1.5px var(--night)) }
g.chorister { stroke-width: 2; filter: none; opacity: 0.85 }
g.chorister .crack { opacity: 0.25 }
g.preview polyline { stroke: var(--cream); stroke-width: 2.5; stroke-dasharray: 0 5 }
.crack { stroke-width: 1; stroke-dasharray: 2 3; opacity: 0.7 }
g.preview .crack { display: none }

.bounce { bottom: 0; width: 16px; height: 13px; translate: -50% 0; background: var(--cream); clip-path: polygon(50% 0, 100% 100%, 0 100%) }
.bounce.of-phrase { opacity: 0.35 }
.bounce.of-solo { width: 8px; height: 7px }
.playhead { top: 0; bottom: 0; border-left: 1.5px solid var(--cream); opacity: 0.6 }
.moment-line { top: 0; bottom: 0; width: 2px; translate: -50% 0; background: var(--gold); opacity: 0.8 }

@media (max-width: 1099px) {
  .legends { flex-basis: 100%; order: 1 }
}

@media (max-width: 860px) {
  .legend { gap: 0 10px; font-size: 0.6875rem }
  .legend li::before { width: 14px }
  .plot { height: 130px }
}

/* This leaves room for "Dare a friend" on the first line. */
@media (max-width: 359px) {
  header { column-gap: 4px }
  header :global(button) { padding-inline: 7px }
  .no-phrase { font-size: 0.6875rem }
}

/* The curves' colors are for a dark panel, and forced colors would blank the marks' backgrounds. */
@media (forced-colors: active) {
  svg, .bounce, .playhead, .moment-line { forced-color-adjust: none; --cream: CanvasText }
  polyline, path { stroke: CanvasText }
  g.phrase, .bounce.of-phrase, .legend .phrase::before { opacity: 0.45 }
  g.solo { filter: none }
  .crack, g.chorister .crack { opacity: 1 }
  .playhead, .moment-line { width: 3px; translate: -50% 0; border: 0; background: Highlight; opacity: 1 }
}

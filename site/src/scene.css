/* A finger on the square can't scroll, so the square fits in a short window, below the songs. */
.scene { position: relative; align-self: center; width: min(100%, max(300px, (100svh - 90px) * var(--picture-shape))); border-radius: 14px; overflow: hidden }
.picture { position: relative }
svg { display: block; width: 100%; cursor: crosshair; touch-action: none; user-select: none }
svg :global(.listener), .arranged :global(:is(.rail, .cloth, .stripes, .scallops)) { cursor: grab }
.held:not(.aiming) svg { cursor: grabbing }

.arrow { fill: none; stroke: var(--voice); stroke-linecap: round; stroke-linejoin: round }
.shaft { stroke-width: 1.5; opacity: 0.55 }
.preview { stroke: var(--cream); stroke-width: 3.5; stroke-dasharray: 0 13; opacity: 0.7 }
.tip { stroke-width: 2.5 }
.tip path { fill: var(--voice); stroke-width: 1 }
.tip circle { fill: var(--night) }

/* On a phone the buttons are further down, so the square stays in sight while they're used. */
@media (max-width: 860px) and (orientation: portrait) {
  .scene { position: sticky; top: 0; z-index: 1; box-shadow: 0 4px 12px var(--night) }
}

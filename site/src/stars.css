.stars { display: inline-flex; color: #4b4680 }
.stars span { display: flex }
.stars :global(svg) { width: 1em; height: 1em; fill: currentColor }
.earned { color: var(--gold) }

/* Forced colors make them all alike, so those that aren't earned are hollow. */
@media (forced-colors: active) {
  .stars, .earned { color: inherit }
  .stars span:not(.earned) :global(svg) { fill: none }
}

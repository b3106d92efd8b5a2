/* A gust crosses the square at the wind's own speed. */
.gusts path { fill: none; stroke: #fff; stroke-width: 1.5; stroke-linecap: round; opacity: 0.25; animation: blow 6.7s linear infinite }
.leftward path { animation-direction: reverse }
@keyframes blow { to { transform: translateX(1070px) } }
@media (prefers-reduced-motion: reduce) { .gusts path { animation: none } }

.wind { bottom: 2px; left: 50%; translate: -50% 0; display: flex; align-items: center; gap: 6px; padding-block: 2px }

@media (max-width: 860px) {
  .wind { top: 4px; bottom: auto; font-size: 0.6875rem }

  /* The sign steps down out of a marker's way. */
  :global(.marker) ~ .wind { top: var(--below-marker) }
}

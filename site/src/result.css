h2 { margin: 0; font-family: var(--font-heading); font-size: 1.25rem }

dl { display: grid; grid-template-columns: auto minmax(0, 1fr); gap: 5px 8px; margin: 6px 0 0; font-size: 0.8125rem }
dt { color: var(--faint); line-height: 20px }
dd { display: flex; flex-wrap: wrap; gap: 3px; margin: 0; line-height: 20px }
.unsung { color: var(--faint) }

/* Each chip points at the next, since it's their order that counts. */
.chip { padding: 0 12px 0 7px; border-radius: 4px; background: var(--voice); color: var(--night); font-size: 0.75rem; font-weight: 600; clip-path: polygon(0 0, calc(100% - 7px) 0, 100% 50%, calc(100% - 7px) 100%, 0 100%) }

/* This keeps its height, so that the sliders don't move between throws. */
.outcome { min-height: 96px; margin-top: 8px }
p { margin: 0; color: var(--faint); font-size: 0.875rem; line-height: 1.4 }
.score { display: flex; align-items: center; justify-content: space-between; font-size: 1.4rem }
strong { font-family: var(--font-heading) }

.stars { display: inline-flex; color: #4b4680 }
.stars span { display: flex }
.stars :global(svg) { width: 1em; height: 1em; fill: currentColor }
.earned { color: var(--gold) }

header { display: flex; align-items: center; justify-content: space-between; margin-inline-end: -6px }
.heading { font-size: 1.25rem; overflow-wrap: anywhere }

dl { display: block; margin: 0; font-size: 0.75rem }
dt { color: var(--faint); line-height: 20px }
dd { display: flex; flex-wrap: wrap; gap: 2px; margin: 0 0 2px; line-height: 20px }
.unsung { color: var(--faint); font-style: italic }

/* Each chip points at the next, since it's their order that counts. */
.chip { padding: 0 9px 0 5px; border-radius: 4px; background: var(--voice); color: var(--night); font-size: 0.72rem; font-weight: 600; clip-path: polygon(0 0, calc(100% - 7px) 0, 100% 50%, calc(100% - 7px) 100%, 0 100%) }

/* This keeps its height, so that the sliders don't move between throws. */
.outcome { display: grid; align-content: center; min-height: 104px; margin-top: 8px; padding-top: 6px; border-top: 1px solid var(--edge) }
p { margin: 0; font-size: 0.8125rem; line-height: 1.4 }
.tip { margin-bottom: 4px }
.waiting { color: var(--faint); text-align: center }
.score { display: flex; align-items: center; justify-content: space-between; font-size: 1.4rem }
footer { display: flex; align-items: center; justify-content: space-between; margin-top: 4px; font-size: 0.875rem }
.next { display: inline-flex; align-items: center; gap: 4px }
strong { font-family: var(--font-heading) }

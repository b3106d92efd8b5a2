.song-list { display: flex; flex: 1 1 0; align-items: center; justify-content: center; gap: 12px; min-width: 0 }

/* A side that has more songs glows. The first two layers scroll along, and cover a glow at its end. */
.song-scroller {
  overflow: auto hidden;
  scrollbar-width: thin;
  background:
    linear-gradient(var(--night) 0 0) left / 16px 100% no-repeat local,
    linear-gradient(var(--night) 0 0) right / 16px 100% no-repeat local,
    radial-gradient(farthest-side at left, #f6b94d80, transparent) left / 12px 100% no-repeat,
    radial-gradient(farthest-side at right, #f6b94d80, transparent) right / 12px 100% no-repeat;
}

.songs { width: max-content; overflow: visible; border: 0; box-shadow: none; gap: 18px }
.songs :global([role=tab]) { flex-direction: column; gap: 1px; padding-block: 2px 5px; white-space: nowrap }
.songs :global(.stars) { font-size: 0.625rem }

/* A hollow star has to be larger, to be told from a solid one. */
@media (forced-colors: active) {
  .songs :global(.stars) { font-size: 0.875rem }
}

.name { max-width: min(14em, 45vw); overflow: hidden; text-overflow: ellipsis }
.write { flex: none; flex-direction: column; gap: 1px; padding: 3px 8px; color: var(--gold); font-size: 0.8125rem; line-height: 1.3 }

/* A box that's taller than the page is always in view, so only the list scrolls to show this. */
#chosen-song { scroll-margin: 99999px 24px }

@media (max-width: 1060px) {
  .song-list { order: 1; flex-basis: 100%; justify-content: space-between }
}

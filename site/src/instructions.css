.instructions { top: 10px; left: 50%; translate: -50% 0; display: flex; flex-wrap: wrap; gap: 0 18px; width: max-content; max-width: calc(100% - 20px); border-radius: 16px; list-style: none; counter-reset: step }
.instructions li { margin: 0 }
.instructions li::before { counter-increment: step; content: counter(step); margin-inline-end: 6px; color: var(--gold); font-weight: 700 }

/* They step down out of a marker's way. */
:global(.picture:has(.marker)) + .instructions { top: var(--below-marker) }

@media (max-width: 860px) {
  .instructions { position: static; translate: none; gap: 0 14px; width: auto; max-width: none; padding: 8px 12px; border-radius: 0; background: var(--panel); white-space: normal }
}

.uncopied { display: grid; grid-template-columns: minmax(0, 1fr) auto; align-items: center; gap: 4px 6px; margin-block: 6px 12px }
label, small { grid-column: 1 / -1; font-size: 0.8125rem }
input { width: 100%; max-width: none }
small { color: var(--faint) }

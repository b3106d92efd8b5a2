.keep, .delete { width: 100%; margin-top: 6px }
.delete { color: var(--faint) }
h2 { margin: 0; font-family: var(--font-heading); font-size: 1.1rem }
input { width: 100% }

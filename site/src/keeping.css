.keep, .delete { width: 100%; margin-top: 6px }
.delete { color: var(--faint) }
input { width: 100% }

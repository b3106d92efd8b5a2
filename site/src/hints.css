.hinted-path, .hinted-spot circle { fill: none; stroke: var(--cream); stroke-linejoin: round }
.hinted-path { stroke-width: 12; stroke-linecap: round; opacity: 0.2 }
.hinted-spot circle { stroke-width: 2; stroke-dasharray: 5 4 }
.hinted-spot text { fill: var(--cream); stroke: var(--night); stroke-width: 3; paint-order: stroke; font-size: 14px; text-anchor: middle }

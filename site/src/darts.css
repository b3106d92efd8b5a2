.fins { fill: var(--cream) }
.body { fill: var(--voice); stroke: var(--night); stroke-width: 1.2 }
.holes { stroke: var(--night); stroke-width: 3; stroke-linecap: round }
.trail polyline { fill: none; stroke: var(--voice); stroke-width: 3; stroke-linecap: round; stroke-linejoin: round }
.trail circle { fill: var(--night); stroke: var(--voice); stroke-width: 2.5 }
.burst { stroke: var(--cream); stroke-width: 3; stroke-linecap: round }
.ring { fill: none; stroke: var(--voice); stroke-width: 1.5 }

path { fill: none }
.cloth, .stripes { stroke: #ffeccf; stroke-width: 10 }
.stripes { stroke: #e8544f; stroke-dasharray: 1 1 }
.scallops { stroke: #ffeccf; stroke-width: 11.5; stroke-linecap: round; stroke-dasharray: 0 2; stroke-dashoffset: -1.5 }
.scallops.red { stroke: #e8544f; stroke-dashoffset: -0.5 }
.poles { stroke: #6b4a63; stroke-width: 3; stroke-linejoin: round }
.counter { fill: #52365a }
.fruit { stroke: #c8774f; stroke-width: 11; stroke-linecap: round; stroke-dasharray: 0 12 }
.fruit.plums { stroke: #a84f6b; stroke-dasharray: 0 24 }

path { fill: none }
.rail { stroke: var(--cream); stroke-width: 3.5 }

/* The cream shows on both sides of this, which alone would be lost against the sunset. */
.rail .red { stroke: #f0453f; stroke-width: 2.2; stroke-dasharray: 1 1 }

/* The rest isn't solid, so it's as dim as the town. */
.awning { opacity: 0.26 }
.cloth, .stripes { stroke: #ffeccf; stroke-width: 6 }
.stripes { stroke: #e8544f; stroke-dasharray: 1 1 }
.scallops { stroke: #ffeccf; stroke-width: 11.5; stroke-linecap: round; stroke-dasharray: 0 2; stroke-dashoffset: -1.5 }
.scallops.red { stroke: #e8544f; stroke-dashoffset: -0.5 }
.poles { stroke: #ff9c80; stroke-width: 3; stroke-linejoin: round }
.counter { fill: #ad5961 }
.fruit { stroke: #ffa850; stroke-width: 11; stroke-linecap: round; stroke-dasharray: 0 12 }
.fruit.plums { stroke: #ff70a8; stroke-dasharray: 0 24 }

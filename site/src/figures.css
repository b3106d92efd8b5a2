.legs, .arm, .ropes, .smile { fill: none; stroke-linecap: round; stroke-linejoin: round }
.legs { stroke: #7d86d8; stroke-width: 5 }
.arm { stroke: #f7a03c; stroke-width: 4.5 }
.coat { fill: #f7a03c }
.skin { fill: #f2c09a }
.cap { fill: #e8544f }
.eye { fill: #2a1c33 }
.reach { fill: transparent; transition: fill 0.15s }
.listener:hover .reach { fill: #ffffff14 }
.ropes { stroke: #d9c7b0 }
.balloon { fill: #36b3a8 }
.gore { fill: #ffeccf }
.hair { fill: #ece8f7 }
.smile { stroke: #2a1c33; stroke-width: 1.5 }
.basket { fill: #b9794b }
.trumpet { fill: #f6c75c; stroke: #8a5a1c; stroke-width: 0.8 }

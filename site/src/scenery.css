.star { fill: #fff; opacity: 0.55 }
.moon { fill: #ffeec9 }
.skyline { fill: #5d3874 }
.roof { fill: #211c45 }
.near { fill: #1c183c }
.stone { fill: #51467f }
.pane { fill: #161332; opacity: 0.6 }
.pane.lit { fill: #f2a65a; opacity: 0.5 }
.hands { fill: none; stroke: #1c183c; stroke-width: 3; stroke-linecap: round }
.string { fill: none; stroke: #1c183c; opacity: 0.7 }
.flag { fill: #2a2152; opacity: 0.8 }
.flag.pale { fill: #c98aa0; opacity: 0.45 }
.street { fill: #17142f }
.cobbles { stroke: #29244d; stroke-width: 6; stroke-linecap: round; stroke-dasharray: 16 10 }
.barrel { fill: #8a5644 }
.hoops { stroke: #3a2338; stroke-width: 3 }

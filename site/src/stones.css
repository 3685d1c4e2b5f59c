path { stroke-width: 4; stroke-linejoin: round }
.shadow { fill: #1c130a; stroke: #1c130a; opacity: 0.5; translate: 1px 2px }
.lighter { fill: white; stroke: white; opacity: 0.1 }
.darker { fill: #2b1600; stroke: #2b1600; opacity: 0.08 }

.frame { fill: #c9b391; stroke: #a88f6b; stroke-width: 3 }
.mortar { fill: #8d857a }
.trim { fill: none; stroke: #8d857a }
.sketch path { stroke-width: 7; stroke-linejoin: round }

.cross { fill: none; stroke-linecap: round; stroke-linejoin: round }
.under { stroke: white; stroke-width: 8 }
.over { stroke: #e0115f; stroke-width: 4 }
.guide { fill: none; stroke: #ff6fa0; stroke-width: 3; stroke-linejoin: round }
.gleam { fill: #fffbe0; opacity: 0; animation: gleam 1.1s ease-in }
.wet { fill: none; stroke: #7fe9ff; stroke-width: 4; stroke-linejoin: round }
.fading { animation: linger 3s forwards }

@keyframes gleam { from { opacity: 0.8 } }
@keyframes linger { 75% { opacity: 1 } to { opacity: 0 } }

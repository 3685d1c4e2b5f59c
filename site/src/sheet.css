.paper { fill: #cfa971; stroke: #f1dcb4; stroke-width: 3; stroke-linejoin: round }
.ruling { stroke: #6b4a22; stroke-width: 1.5; opacity: 0.55 }
.back { fill: #dcbb88; fill-opacity: 0.72 }
.edge { stroke: #2a1a10; stroke-width: 11; stroke-linecap: round }
.shine { stroke: #ff4f8b; stroke-width: 6 }

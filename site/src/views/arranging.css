.bounds circle { fill: none; stroke: rgb(255 255 255 / 0.7); stroke-width: 3; stroke-dasharray: 10 8 }
.bounds .reached { fill: rgb(255 255 255 / 0.5) }
.bounds .chosen { stroke: var(--gold); stroke-width: 6; stroke-dasharray: none }

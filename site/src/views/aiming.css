.aiming { fill: none; stroke-linecap: round; stroke-linejoin: round }
.cue { stroke: var(--gold); stroke-width: 12 }
.route { stroke: white; stroke-width: 5; stroke-dasharray: 0 13 }
.ghost-puck { fill: rgb(255 255 255 / 0.1); stroke: rgb(255 255 255 / 0.7); stroke-width: 2 }
.parting { stroke: rgb(255 255 255 / 0.75); stroke-width: 3 }
.band { stroke: var(--gold); stroke-width: 3 }
.hand { fill: var(--gold); stroke: white; stroke-width: 3 }

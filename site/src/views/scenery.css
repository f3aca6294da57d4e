.straw { fill: #e6d198 }
.tuft { fill: none; stroke: #cbb26e; stroke-width: 2; stroke-linecap: round }
.lawn { opacity: 0; transition: opacity 0.5s }
.lawn.lush { opacity: 1 }
.fence { stroke: #fffaf0; stroke-width: 7; stroke-dasharray: 7 4 }
.shade { fill: rgb(60 45 10 / 0.2) }

.sidewalk { fill: none; stroke: #f1e9d8; stroke-width: 48 }
.paving { fill: none; stroke: #d9cdb4; stroke-width: 48; stroke-dasharray: 2 44 }
.curb { fill: none; stroke: #b9b0a0; stroke-width: 12 }
.asphalt { fill: #494e5c }
.marking { fill: none; stroke: rgb(255 255 255 / 0.08); stroke-width: 6; stroke-dasharray: 26 21.1 }
.barrier { stroke: #fffaf0; stroke-width: 14 }
.barrier.stripes { stroke: #ee7b30; stroke-dasharray: 20 }

.house-1, .house-6 { --walls: #fff4dc; --roof: #c9483b }
.house-2, .house-7 { --walls: #dcebf7; --roof: #456a9c }
.house-3, .house-9 { --walls: #fde4b0; --roof: #8a5a3c }
.house-4, .house-8 { --walls: #ece2f5; --roof: #6b5a8e }
.house-5 { --walls: #fde3ea; --roof: #c2577f }
.walls { fill: var(--walls) }
.roof { fill: var(--roof); stroke: var(--roof); stroke-width: 3; stroke-linejoin: round }
.window { fill: #a9d3ea; stroke: white; stroke-width: 2 }
.house text { font-weight: 700; text-anchor: middle }
.house-number { fill: white; font-size: 21px }
.owner { fill: #4a3c1c; font-size: 14px }

.tree { fill: #cf7f35 }
.crown { fill: #e39a42 }
.trunk { fill: #7d5434 }

.handle { fill: none; stroke: var(--ink); stroke-width: 4; stroke-linecap: round; stroke-linejoin: round }
.engine { fill: #3b3d44 }
.deck { fill: #e5352b }
.wheel { fill: #e8e8e8; stroke: var(--ink); stroke-width: 6 }
.glint { fill: white }

@media (prefers-reduced-motion: no-preference) {
  .glint { transform-box: fill-box; transform-origin: center; animation: glint 1.4s infinite alternate }
}

@keyframes glint { to { scale: 0.3 } }

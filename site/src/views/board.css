.board {
  display: block;
  width: 100%;
  border-radius: 18px;
  box-shadow: 0 6px 24px rgb(60 45 10 / 0.25);
  font-family: var(--font-sans);
  user-select: none;
  -webkit-user-select: none;
}

.board.ready { cursor: grab; touch-action: none }
.board.ready:active { cursor: grabbing }

.track { fill: none; stroke-width: 16; stroke-linecap: round }
.plain-track { stroke: rgb(255 255 255 / 0.1) }
.green-track { stroke: var(--envy); opacity: 0.22 }

.shadow { fill: rgb(0 0 0 / 0.35) }
.glow { fill: var(--envy); opacity: 0; transition: opacity 0.3s }
.glow.lit { opacity: 0.25 }

.name {
  fill: white;
  stroke: #3b3f4b;
  stroke-width: 5;
  stroke-linejoin: round;
  paint-order: stroke;
  font-size: 18px;
  font-weight: 600;
  text-anchor: middle;
}

.mark circle { fill: white; stroke: var(--ink); stroke-width: 1.5 }
.mark .next { fill: var(--gold) }
.mark .forbidden { fill: var(--alarm) }
.mark path { stroke: white; stroke-width: 3.5; stroke-linecap: round }
.mark text { fill: var(--ink); font-size: 18px; font-weight: 700; text-anchor: middle }

@media (max-width: 520px), (max-height: 520px) {
  .mark > * { scale: 1.35 }
  .name { font-size: 25px; translate: 0 4px }
}

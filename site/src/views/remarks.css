.remarks { pointer-events: none }

.bubble { fill: white; opacity: 0; animation: speak 2.8s }
.bubble text { fill: var(--ink); font-size: 17px; font-weight: 600; text-anchor: middle }

.ripple { fill: none; stroke: var(--envy); stroke-width: 4; opacity: 0 }
.to-tempted { stroke: var(--gold) }
.to-content { stroke: var(--cure) }

@media (prefers-reduced-motion: no-preference) {
  .ripple { transform-box: fill-box; transform-origin: center; animation: ripple 0.7s ease-out }
}

@keyframes speak { 5%, 85% { opacity: 1 } }

@keyframes ripple {
  from { opacity: 1 }
  to { scale: 2.8 }
}

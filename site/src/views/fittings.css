path { stroke-linecap: round; stroke-linejoin: round }

.seam { stroke: #0004; stroke-width: 2 }
.rivets { stroke: #ff9d8522; stroke-width: 4; stroke-dasharray: 0 46 }
.pipe { fill: none; stroke: #2a1113; stroke-width: 10 }
.taps { stroke: #7c4a2a; stroke-width: 5 }
.cog { fill: none; stroke: #7c3a2a; opacity: 0.6 }
.halo { fill: #ff4b33; opacity: 0.16 }
.bulb { fill: #ff7a5c }
.cage { stroke: #2a1113; stroke-width: 3 }
.steel { fill: #8b7773; stroke: #1d0e0e; stroke-width: 2 }
.floor { fill: #120809 }
.leather { fill: #1c1112; stroke: #6d4a42; stroke-width: 1.5 }
.wood { fill: #8a5530; stroke: #2a1113; stroke-width: 2 }
.hollow { fill: #1c1214; stroke: #5d403a; stroke-width: 2 }
.plate { fill: #a8782a; stroke: var(--brass); stroke-width: 2 }
.chevrons { fill: none; stroke: #a8782a; stroke-width: 4 }

stop:not([stop-color]) { stop-color: currentColor }
.liquid-developer { color: var(--developer) }
.liquid-rinse { color: var(--rinse) }
.liquid-fixer { color: var(--fixer) }
.murk { fill: #7a664670 }
.bubbles { stroke: #fff6; stroke-width: 5; stroke-dasharray: 0 47 0 73 }
.small-bubbles { stroke-width: 3; stroke-dasharray: 0 35 0 25 }
.glass { fill: none; stroke: #f3ddd2bb; stroke-width: 3 }
.glint { stroke: #fff6; stroke-width: 2.5 }

.oven { fill: #3d1a10; stroke: #8b7773; stroke-width: 4 }
.coil { fill: none; stroke: #ff9440; stroke-width: 3 }
.heat { fill: none; stroke: #ffb27a66; stroke-width: 3 }

@media (prefers-reduced-motion: no-preference) {
  .cog { animation: turn 16s linear infinite }
  .bubbles { animation: rise 4s linear infinite }
  .small-bubbles { animation-duration: 6s }
  .heat { animation: shimmer 1.8s ease-out infinite }
}

@keyframes turn { to { rotate: 360deg } }
@keyframes rise { from { opacity: 0 } 20%, 80% { opacity: 1 } to { translate: 0 -60px; opacity: 0 } }
@keyframes shimmer { to { translate: 0 -16px; opacity: 0 } }

.cylinder { --paint: #d5352b; --dark-paint: #96211b; display: block }
.cylinder.spent { --paint: #a89f98; --dark-paint: #7b736d }
.shell-plate { fill: var(--paint) }
.metal { fill: var(--dark-paint) }
.valve { fill: #d9a441 }
.shade { fill: #000; opacity: 0.13 }
.hose, .guard, .seam, .shine, .tick { fill: none; stroke-linecap: round }
.guard { stroke: var(--dark-paint); stroke-width: 8 }
.seam { stroke: var(--dark-paint); stroke-width: 3; stroke-linecap: butt }
.shine { stroke: #fff; stroke-width: 6; opacity: 0.3 }
.tick { stroke: #fff; stroke-width: 1.5; opacity: 0.6 }
.hose { stroke: #f08a2c; stroke-width: 7 }
.iron { fill: #8d97b3 }
.window { fill: #151a2e }
.gas { fill: #5cb8ff; transition: y 0.6s, height 0.6s }
.gas.high { opacity: 0.25 }
.gas.typical { opacity: 0.45 }
.flame { transform-origin: 210px 226px }
.outer { fill: #3d9bff }
.inner { fill: #d3efff }

@media (prefers-reduced-motion: no-preference) {
  .flame { animation: flicker 1.7s ease-in-out infinite }
}

@keyframes flicker {
  30% { transform: scale(0.96, 1.05) skewX(2deg) }
  65% { transform: scale(1.03, 0.94) skewX(-2deg) }
}

.floor, .hole, .shade, .wall-face, .exit rect { shape-rendering: crispEdges }
.floor { fill: #f6ead0 }
.floor.odd { fill: #eddfc0 }
.shade { fill: #1b183026 }

.wall { fill: #4b5590 }
.wall-face { fill: #2e3363 }
.wall-lip { stroke: #7480c0; stroke-width: 2 }

.hole { fill: #0d0a18 }
.rim { fill: #9c8360 }
.rim.deep { fill: #42342f }

.loose { fill: #dbc49a; stroke: #8a6f4b; stroke-width: 1.5 }
.cracks { fill: none; stroke: #634c31; stroke-width: 2; stroke-linejoin: round }
.crumbling { opacity: 0; animation: crumble 450ms ease-in }

.plate rect { fill: #ecd2ef; stroke: #b04fc4; stroke-width: 3; transition: fill 200ms }
.plate path { fill: #b04fc4 }
.plate.held rect { fill: #e58bf7; filter: drop-shadow(0 0 6px #d85cf0) }

.sill { fill: none; stroke: #b04fc4; stroke-width: 2.5; stroke-dasharray: 5 6 }
.bars { transition: scale 250ms, opacity 250ms }
.bars rect { fill: #b04fc4; stroke: #5d216b; stroke-width: 3 }
.slits { stroke: #5d216b; stroke-width: 5; stroke-linecap: round }
.lock { fill: #f6dcfa; stroke: #5d216b; stroke-width: 3 }
.open .bars { scale: 1 0; opacity: 0 }

.exit rect { fill: #6ff0a0; filter: drop-shadow(0 0 14px #6ff0a0aa) }
.exit text { fill: #0b4a2a; font-size: 16px; font-weight: 800; letter-spacing: 1px; text-anchor: middle }
.exit path {
  fill: none;
  stroke: #0b4a2a;
  stroke-width: 4;
  stroke-linecap: round;
  stroke-linejoin: round;
}

@keyframes crumble {
  from { opacity: 1 }
  to { scale: 0.3; rotate: 25deg }
}

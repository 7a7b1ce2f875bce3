.piece {
  stroke-linecap: round;
  stroke-linejoin: round;
  transition: translate 150ms ease-out;
}

.box { stroke: #5b3415; stroke-width: 2.5; transition: 250ms 120ms }
.front { fill: #a2622a; transition: opacity 250ms 120ms }
.lid { fill: #e0a050 }
.slats { fill: #cf8a3c; stroke: #8d531f }
.sunk { translate: 0 6px; scale: 1.25; filter: saturate(0.45) brightness(0.95); stroke: #8d531f }
.sunk .front { opacity: 0 }
.sunk .slats { opacity: 0.4 }

.shadow { fill: #1b183038 }
.legs, .headband, .mouth { fill: none; stroke: var(--ink); stroke-width: 2.5 }
.legs { stroke-width: 6 }
.headband { stroke-width: 3.5 }
.casing, .earpad { fill: var(--record); stroke: var(--ink); stroke-width: 2.5 }
.earpad { fill: var(--rewind) }
.visor { fill: var(--ink) }
.eye {
  fill: none;
  stroke: #fff;
  stroke-width: 4;
  stroke-dasharray: 8 1.42;
  stroke-linecap: butt;
  transition: rotate 250ms;
}

.hop { animation: hop 150ms }
.bump { animation: bump 200ms }
.fate-fallen { scale: 0.45; rotate: 160deg; opacity: 0.5; transition: 500ms 120ms ease-in }
.fate-escaped { animation: cheer 450ms 150ms 4 }

@keyframes hop { 50% { translate: 0 -5px } }
@keyframes bump { 35% { translate: var(--bump-x) var(--bump-y); scale: 0.94 } }
@keyframes cheer { 50% { translate: 0 -16px; rotate: 6deg } }

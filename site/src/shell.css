.plastic { fill: #3b3852; stroke: #5b577a; stroke-width: 2; filter: drop-shadow(0 8px 10px #0008) }
.foot { fill: #46425f; stroke: #5b577a; stroke-width: 2; stroke-linejoin: round }
.socket { fill: #151226 }
.screw { fill: #8d89a8; stroke: #252238; stroke-width: 1.5 }

.paper { fill: var(--paper) }
.ruled { stroke: #c9b992; stroke-width: 1.5 }
.code-box { fill: var(--ink) }
.track-code { fill: var(--paper); font-weight: 800; text-anchor: middle }
.title { fill: #28439b; font-family: var(--font-label); font-style: italic; rotate: -1deg; clip-path: url(#title-line); white-space: pre }
.small-print { fill: #6a5f48; font-size: 10px; font-weight: 700; letter-spacing: 1px; text-anchor: end }
.stripe-record { fill: var(--record) }
.stripe-rewind { fill: var(--rewind) }
.stripe-play { fill: var(--play) }

.well { fill: #2a273e; stroke: var(--paper); stroke-width: 4 }
.glass { fill: #12101f }
.spool { fill: #6b3f26 }
.gauge { stroke: #8d89a8; stroke-width: 1.5 }
.hub { fill: #12101f; stroke: #efeaf7; stroke-width: 8 }
.teeth { fill: none; stroke: #efeaf7; stroke-width: 8; stroke-dasharray: 5 12.8 }

.forward { --light: var(--play); --dark: #0f9483 }
.backward { --light: var(--rewind); --dark: #cc7d00 }

polyline { fill: none; stroke: var(--dark); stroke-width: 5; stroke-linecap: round; stroke-dasharray: 0 9.14 }
.marker circle { fill: var(--light); stroke: var(--dark); stroke-width: 2 }
.marker path { fill: var(--ink) }
.fatal circle { fill: var(--ink); stroke: var(--light) }
.fatal path { stroke: var(--record); stroke-width: 3; stroke-linecap: round }

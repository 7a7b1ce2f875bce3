.pencil { filter: drop-shadow(0 0 1px #3a2400) drop-shadow(0 0 6px #0009) }
.wood { fill: #f1cfa0 }
.lead { fill: #55516b }
.barrel { fill: #ffc21f }
.lit { fill: #ffdb66 }
.shaded { fill: #e59a0b }
.ferrule { fill: #cfd2dc }
.crimp { stroke: #8b8fa3; stroke-width: 1.5 }
.eraser { fill: #f590a0 }
text { fill: #5b3415; font-size: 7.5px; font-weight: 800 }

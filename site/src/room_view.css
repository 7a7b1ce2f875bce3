.room { display: block; width: 100%; height: 100%; overflow: visible; user-select: none; touch-action: pinch-zoom }
.slab { fill: #434c85; filter: drop-shadow(0 10px 0 #23264d) drop-shadow(0 18px 18px #0007) }

@import "stet/look";

@palette { color: #ffbe3d }

/* Each kind of move has one color, on its button, on the tape and on the floor. */
:root {
  --record: #f2564b;
  --play: #35cdb8;
  --rewind: #ffbe3d;
  --ink: #1b1830;
  --paper: #f8efd9;
  --faded: #b3accf;
  --panel: #292545;
  --font-label: Georgia, "Liberation Serif", serif;
  --radius: 10px;
}

body {
  color: var(--paper);
  background: radial-gradient(120% 90% at 35% 30%, #2c2750, #151226) fixed #151226;
}

button { touch-action: manipulation }

@media (prefers-reduced-motion: reduce) {
  * { animation: none !important; transition: none !important }
}

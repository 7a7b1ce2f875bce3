// The pencil, with its point at the origin. It lies to the right until it's turned.
pub view Pencil(degrees: F64) {
  <g class="pencil" transform="rotate({degrees})">
    <path class="wood" d="M-4-4L30-12v24L-4 4z"/>
    <path class="lead" d="M-7 0L3-5.5v11z"/>
    <path class="barrel" d="M30-12h112v24H30q-8-4 0-8-8-4 0-8-8-4 0-8z"/>
    <path class="lit" d="M30-12h112v8H30q-8-4 0-8z"/>
    <path class="shaded" d="M30 4h112v8H30q-8-4 0-8z"/>
    <text x="104" y="2.8">"HB · 2"</text>
    <rect class="eraser" x="150" y="-11.5" width="28" height="23" rx="7"/>
    <rect class="ferrule" x="140" y="-12.5" width="19" height="25" rx="2"/>
    <path class="crimp" d="M145-12v24M150-12v24M155-12v24"/>
  </g>
}

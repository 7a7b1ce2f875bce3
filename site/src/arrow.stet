import ./grid { Direction }

// A step as it's written on the tape, drawn in the current color. A blank is a small ring.
pub view Arrow(step: Direction?) {
  <g
    data-step={step?.name else "blank"}
    fill="none"
    stroke="currentColor"
    stroke-width="5"
    stroke-linecap="round"
    stroke-linejoin="round"
  >
    if step is some(direction) {
      <path d="M0 13v-26M-11-2l11-11 11 11" transform="rotate({direction.degrees})"/>
    } else {
      <circle r="4" stroke-width="2.5"/>
    }
  </g>
}

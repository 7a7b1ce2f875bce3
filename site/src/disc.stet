import ./records { Medal }

table metal(medal: Medal) -> Literal {
  :unplayed => "#8883"
  :silver   => "#b9c0d4"
  :gold     => "#f5b400"
}

// The award for a track, which is a gold or a silver record.
pub view Disc(medal: Medal, size: Int) {
  <svg
    class="disc"
    viewBox="-20 -20 40 40"
    width={size}
    height={size}
    role="img"
    aria-label={medal.name}
  >
    <circle r="19" fill={metal(medal)}/>
    if medal != :unplayed {
      <path d="M0 0L6-18A19 19 0 0 1 15-11.6zM0 0L-6 18A19 19 0 0 1-15 11.6z" fill="#fff8"/>
      for radius in [10, 13, 16, 19] {
        <circle r={radius} fill="none" stroke="#0003" stroke-width="0.6"/>
      }
      <circle r="6.5" fill="#f2564b"/>
      <circle r="1.5" fill="#1b1830"/>
    }
  </svg>
}

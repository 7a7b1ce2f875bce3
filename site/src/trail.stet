// The dotted line on the floor that shows a forecast.
import ./forecast { one_lap }
import ./game { Game, Move }
import ./tiles { tile_size }

pub view Trail(game: Game, move: Move) {
  live lap = one_lap(game, move)
  live is_back = move == :rewind
  live points = @lap.path.map(spot => "{spot.x * tile_size},{spot.y * tile_size}")

  // The two trails often share squares, so each keeps to its own side.
  live lane = if @is_back { -9 } else { 9 }

  if @points.size < 2 { return }
  <g
    class={if @is_back { "trail backward" } else { "trail forward" }}
    transform="translate({@lane} {@lane})"
  >
    <polyline points={@points.join(" ")}/>
    <g
      class="marker"
      class.fatal={@lap.ending == :fallen}
      transform="translate({@points[@points.size - 1]})"
    >
      <circle r="11"/>
      if @lap.ending == :fallen {
        <path d="M-4-4l8 8M4-4l-8 8"/>
      } else if @is_back {
        <path d="M-1-4v8l-6-4zM5-4v8l-6-4z"/>
      } else {
        <path d="M-3-5v10l9-5z"/>
      }
    </g>
  </g>
}

// The things that move in a room. Each slides to its square by a CSS transition.
import ./game { Stride }
import ./grid { Spot }
import ./room { Crate, Status }
import ./tiles { tile_size }

view Piece(spot: Spot, children: view(), ...g) {
  <g style.translate="{spot.x * tile_size}px {spot.y * tile_size}px" ...>children()</g>
}

pub view CratePiece(crate: Crate) {
  <Piece spot={crate.spot} class="piece crate">
    <g class="box" class.sunk={crate.is_sunk}>
      <rect class="front" x="-23" y="-20" width="46" height="45" rx="5"/>
      <rect class="lid" x="-23" y="-27" width="46" height="44" rx="5"/>
      <path class="slats" d="M-15-19h30v28h-30zM-15-19l30 28M15-19l-30 28"/>
    </g>
  </Piece>
}

pub view Robot(spot: Spot, status: Status, stride: Stride?, beat: Int, counter: Int) {
  live dx = stride?.direction.dx else 0
  live dy = stride?.direction.dy else 0

  <Piece spot={spot} class="piece robot">
    <g class="fate-{status.name}">
      <ellipse class="shadow" cy="24" rx="22" ry="6"/>
      <g
        key={beat}
        class.hop={stride is not none}
        class.bump={stride?.effect == :blocked}
        style.--bump-x="{@dx * 12}px"
        style.--bump-y="{@dy * 12}px"
      >
        <RobotBody/>
        <g transform="translate({@dx * 2} {@dy * 2 - 7})"><RobotFace counter={counter}/></g>
      </g>
    </g>
  </Piece>
}

view RobotBody() {
  <path class="legs" d="M-10 15v8h-5M10 15v8h5"/>
  <path class="headband" d="M-25-10c0-34 50-34 50 0"/>
  <rect class="earpad" x="-30" y="-17" width="12" height="21" rx="6"/>
  <rect class="earpad" x="18" y="-17" width="12" height="21" rx="6"/>
  <rect class="casing" x="-22" y="-24" width="44" height="41" rx="10"/>
}

// The eyes are reels, and turn with the tape.
view RobotFace(counter: Int) {
  <rect class="visor" x="-17" y="-9" width="34" height="18" rx="9"/>
  for x in [-8, 8] {
    <g transform="translate({x} 0)">
      <circle class="eye" r="4.5" style.rotate="{counter * 90}deg"/>
    </g>
  }
  <path class="mouth" d="M-5 14q5 4 10 0"/>
}

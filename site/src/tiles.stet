// The squares of a room. Each is drawn around its own center, and is 64 units across.
import ./grid { Direction, Spot }
import ./room { Plan }

pub const tile_size = 64

// What a drawing of a room covers. Squares are placed by their centers, so it begins half a square
// before zero, both across and down.
pub data Bounds { corner: Int, width: Int, height: Int }

pub fn bounds_of(plan: Plan) -> Bounds {
  Bounds {
    corner: -tile_size / 2,
    width: plan.width() * tile_size,
    height: plan.height() * tile_size,
  }
}

pub fn Bounds.view_box(self) -> Text { "{@corner} {@corner} {@width} {@height}" }

// Every square of a plan, with what play has done to them.
pub view Ground(plan: Plan, collapsed: [Spot], held_plates: [Spot], open_gates: [Spot]) {
  for y, row in plan.rows key y {
    for x in 0..row.size {
      spot = Spot { x, y }
      <Square
        plan={plan}
        spot={spot}
        collapsed={collapsed}
        is_held={held_plates.has(spot)}
        is_open={open_gates.has(spot)}
      />
    }
  }
}

view Square(plan: Plan, spot: Spot, collapsed: [Spot], is_held: Bool, is_open: Bool) {
  live tile = plan.tile(spot)

  <g transform="translate({spot.x * tile_size} {spot.y * tile_size})" data-spot="{spot.x},{spot.y}">
    if @tile == :wall {
      <Wall plan={plan} spot={spot}/>
    } else if is_pit(plan, collapsed, spot) {
      <Hole has_rim={not is_pit(plan, collapsed, spot.toward(:up))}/>
    } else {
      <rect
        class="floor"
        class.odd={(spot.x + spot.y) % 2 == 1}
        x="-32"
        y="-32"
        width="64"
        height="64"
      />
      match @tile {
        :exit => <Exit outward={way_out(plan, spot)}/>
        :cracked => <Cracks/>
        :plate => <Plate is_held={is_held}/>
        :gate => <Gate is_open={is_open}/>
        else => {}
      }
      if plan.tile(spot.toward(:up)) == :wall {
        <rect class="shade" x="-32" y="-32" width="64" height="8"/>
      }
    }
    if collapsed.has(spot) { <g class="crumbling"><Cracks/></g> }
  </g>
}

// A hole is still drawn once it's filled, since the crate is drawn inside it.
fn is_pit(plan: Plan, collapsed: [Spot], spot: Spot) -> Bool {
  plan.tile(spot) == :hole or collapsed.has(spot)
}

fn way_out(plan: Plan, exit: Spot) -> Direction {
  if exit.x == 0 { return :left }
  if exit.y == 0 { return :up }
  if exit.y == plan.height() - 1 { :down } else { :right }
}

view Wall(plan: Plan, spot: Spot) {
  <rect class="wall" x="-29" y="-29" width="58" height="58" rx="8"/>
  if plan.tile(spot.toward(:down)) != :wall {
    <rect class="wall-face" x="-32" y="16" width="64" height="16"/>
    <path class="wall-lip" d="M-32 16h64"/>
  }
}

view Hole(has_rim: Bool) {
  <rect class="hole" x="-32" y="-32" width="64" height="64"/>
  if has_rim {
    <path class="rim deep" d="M-32-32h64v22l-12 5-14-4-13 6-12-6-13-1z"/>
    <path class="rim" d="M-32-32h64v11l-16 3-17-3-15 3-16-3z"/>
  }
}

view Cracks() {
  <rect class="loose" x="-29" y="-29" width="58" height="58" rx="3"/>
  <path
    class="cracks"
    d="M-29-12l15 5 9-7 8 12 13-6 13 7M3-2l-6 13 8 8-3 10M-3 11l-15 3-11 9M-5-14l3-15M16-8l3-13M5 19l14-4 10 5"
  />
}

view Plate(is_held: Bool) {
  <g class="plate" class.held={is_held}>
    <rect x="-28" y="-28" width="56" height="56" rx="10"/>
    <path d="M0-14l14 14-14 14-14-14z"/>
  </g>
}

view Gate(is_open: Bool) {
  <g class="gate" class.open={is_open}>
    <rect class="sill" x="-28" y="-28" width="56" height="56" rx="6"/>
    <g class="bars">
      <rect x="-29" y="-29" width="58" height="58" rx="6"/>
      <path class="slits" d="M-17-20v40M-6-20v40M6-20v40M17-20v40"/>
      <path class="lock" d="M0-14l14 14-14 14-14-14z"/>
    </g>
  </g>
}

view Exit(outward: Direction) {
  <g class="exit">
    <rect x="-32" y="-32" width="64" height="64"/>
    <text y="-7">"EXIT"</text>
    <g transform="translate(0 12) rotate({outward.degrees})"><path d="M0 9v-17M-8 0l8-9 8 9"/></g>
  </g>
}

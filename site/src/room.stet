// A room, and what one step does to it. A room knows nothing of the tape, so a step has the same
// effect whether it's fresh, played or rewound.
import ./grid { Direction, Spot }

pub type Tile = wall | floor | exit | hole | cracked | plate | gate

// The part of a room that never changes.
pub data Plan { rows: List<List<Tile>>, plates: List<Spot> }

pub fn Plan.tile(self, spot: Spot) -> Tile {
  row = @rows.get(spot.y) else return :wall
  row.get(spot.x) else :wall
}

pub fn Plan.width(self) -> Int { @rows.map(row => row.size).max() else 0 }
pub fn Plan.height(self) -> Int { @rows.size }

// A crate that has sunk fills its hole for good, and can be walked over.
pub data Crate { spot: Spot, is_sunk: Bool = false }

fn Crate.stands_at(self, spot: Spot) -> Bool { not @is_sunk and @spot == spot }

pub type Effect = walked | pushed | filled | blocked

pub type Room {
  pub readonly plan: Frozen<Plan>,
  pub readonly robot: Spot,
  pub readonly crates: List<Crate> = [],
  pub readonly collapsed: List<Spot> = [],
}
  // Nothing is ever inside a wall, and no two things ever stand on one square.
  claim @plan.tile(@robot) != :wall
  claim every crate in @crates {
    @plan.tile(crate.spot) != :wall and not crate.stands_at(@robot)
  }
  claim every i, a in @crates {
    every j, b in @crates { i == j or a.is_sunk or not b.stands_at(a.spot) }
  }
  // Only cracked floor ever gives way.
  claim every spot in @collapsed { @plan.tile(spot) == :cracked }
  // No crate floats over a hole, none sinks into sound floor, and a hole swallows only one.
  claim every crate in @crates {
    if @plan.tile(crate.spot) == :hole or @collapsed.has(crate.spot) {
      any filler in @crates { filler.is_sunk and filler.spot == crate.spot }
    } else {
      not crate.is_sunk
    }
  }
  claim every i, a in @crates {
    every j, b in @crates { i == j or not (a.is_sunk and b.is_sunk and a.spot == b.spot) }
  }

pub fn Room.new(take plan: Plan, robot: Spot) -> Room {
  require plan.tile(robot) != :wall

  Room { plan: Frozen.of(plan), robot }
}

pub fn Room.add_crate(edit self, spot: Spot) {
  require @plan.tile(spot) != :wall and spot != @robot and not @has_crate(spot)
  require not @is_hole(spot)

  @crates.push(Crate { spot })
}

// A step's claims are written in terms of the next three functions, so each has claims of its own.
pub fn Room.has_crate(self, spot: Spot) -> Bool {
  claim result == @crates.has(Crate { spot, is_sunk: false })

  @crates.any(crate => crate.stands_at(spot))
}

pub fn Room.is_hole(self, spot: Spot) -> Bool {
  claim if @crates.has(Crate { spot, is_sunk: true }) {
    not result
  } else {
    result == (@plan.tile(spot) == :hole or @collapsed.has(spot))
  }

  has_no_floor = @plan.tile(spot) == :hole or @collapsed.has(spot)
  has_no_floor and not @crates.any(crate => crate.is_sunk and crate.spot == spot)
}

// A gate is open while every plate has a crate on it. It never closes on what's standing in it.
pub fn Room.is_solid(self, spot: Spot) -> Bool {
  claim if @robot == spot or @has_crate(spot) {
    not result
  } else if @plan.tile(spot) == :gate {
    result == any plate in @plan.plates { not @has_crate(plate) }
  } else {
    result == (@plan.tile(spot) == :wall)
  }

  match @plan.tile(spot) {
    :wall => true
    :gate => not (@are_plates_held() or @robot == spot or @has_crate(spot))
    else => false
  }
}

fn Room.are_plates_held(self) -> Bool { @plan.plates.all(plate => @has_crate(plate)) }

pub type Status = playing | fallen | escaped

pub fn Room.status(self) -> Status {
  claim (result == :escaped) == (@plan.tile(@robot) == :exit)
  claim (result == :fallen) == @is_hole(@robot)

  if @plan.tile(@robot) == :exit { return :escaped }
  if @is_hole(@robot) { :fallen } else { :playing }
}

pub fn Room.step(edit self, direction: Direction) -> Effect {
  spec target = old @robot.toward(direction)
  claim @plan == old @plan
  claim if result == :blocked { identical(self, old self) } else { @robot == target }

  // A step is blocked only by something solid, or by a crate that has no room to move.
  spec is_jammed = old @has_crate(target)
    and (old @is_solid(target.toward(direction)) or old @has_crate(target.toward(direction)))
  claim (result == :blocked) == (old @is_solid(target) or is_jammed)

  // Pushed crates stay pushed. One only ever moves away from a robot that walks into it, and it
  // sinks if it lands on a hole, including one that used to be cracked floor.
  claim @crates.size == old @crates.size
  claim every i, crate in old @crates {
    if crate.stands_at(@robot) {
      @crates[i].spot == crate.spot.toward(direction)
        and @crates[i].is_sunk == (old self).is_hole(@crates[i].spot)
    } else {
      @crates[i] == crate
    }
  }

  // Cracked floor gives way when the robot leaves it. No other floor does, and none comes back.
  spec leaves_cracks = result != :blocked and old @plan.tile(@robot) == :cracked
  claim every spot: Spot {
    @collapsed.has(spot) == ((old @collapsed).has(spot) or (leaves_cracks and spot == old @robot))
  }

  // What's reported is what happened.
  spec moves_crate = result != :blocked and old @has_crate(target)
  claim (result is :pushed | :filled) == moves_crate
  claim (result == :filled) == (moves_crate and old @is_hole(target.toward(direction)))

  ahead = @robot.toward(direction)
  if @is_solid(ahead) { return :blocked }

  var effect = Effect.walked
  if @crates.find_where(crate => crate.stands_at(ahead)) is some(pushed) {
    beyond = ahead.toward(direction)
    if @is_solid(beyond) or @has_crate(beyond) { return :blocked }
    is_sunk = @is_hole(beyond)
    @crates[pushed] = Crate { spot: beyond, is_sunk }
    effect = if is_sunk { :filled } else { :pushed }
  }

  if @plan.tile(@robot) == :cracked and not @collapsed.has(@robot) { @collapsed.push(@robot) }
  @robot = ahead
  effect
}

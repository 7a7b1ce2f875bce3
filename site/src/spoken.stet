// The squares of a room in words, for someone who plays by ear.
import ./grid { Spot }
import ./room { Room }

table Ground  | words: Str      | preposition: Str {
  wall        | "wall"          | "in"
  floor       | "floor"         | "on"
  cracked     | "cracked floor" | "on"
  hole        | "hole"          | "in"
  filled_hole | "filled hole"   | "on"
  plate       | "plate"         | "on"
  open_gate   | "open gate"     | "in"
  shut_gate   | "shut gate"     | "in"
  exit        | "exit"          | "on"
}

fn ground_at(room: Room, spot: Spot) -> Ground {
  // Whatever would drop the robot, stop it or let it out is called so, and nothing else is.
  claim (result == :hole) == room.is_hole(spot)
  claim (result is :wall | :shut_gate) == room.is_solid(spot)
  claim (result == :exit) == (room.plan.tile(spot) == :exit)

  if room.is_hole(spot) { return :hole }
  match room.plan.tile(spot) {
    :wall => :wall
    :floor => :floor
    :cracked => if room.collapsed.has(spot) { :filled_hole } else { :cracked }
    :hole => :filled_hole
    :plate => :plate
    :gate => if room.is_solid(spot) { :shut_gate } else { :open_gate }
    :exit => :exit
  }
}

pub fn describe_square(room: Room, spot: Spot) -> Text {
  ground = ground_at(room, spot)
  if room.robot == spot { return "robot {ground.preposition} {ground.words}" }
  if room.has_crate(spot) { "crate {ground.preposition} {ground.words}" } else { ground.words }
}

// Squares of a room, and the four ways to step between them. y grows downward, as it does in SVG.

pub table Direction | dx: Int | dy: Int | degrees: Int {
  up                | 0       | -1      | 0
  right             | 1       | 0       | 90
  down              | 0       | 1       | 180
  left              | -1      | 0       | 270
}

pub fn Direction.opposite(self) -> Direction {
  claim result.dx == -@dx and result.dy == -@dy

  match self {
    :up => :down
    :right => :left
    :down => :up
    :left => :right
  }
}

pub data Spot { x: Int, y: Int }

pub fn Spot.toward(self, direction: Direction) -> Spot {
  Spot { x: @x + direction.dx, y: @y + direction.dy }
}

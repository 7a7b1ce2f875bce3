// Squares of a room, and the four ways to step between them. y grows downward, as it does in SVG.

pub table Direction | dx: Int | dy: Int | degrees: Int {
  up                | 0       | -1      | 0
  right             | 1       | 0       | 90
  down              | 0       | 1       | 180
  left              | -1      | 0       | 270
}

pub fn Direction.opposite(self) -> Direction {
  claim result.dx == -@dx and result.dy == -@dy

  match self {
    :up => :down
    :right => :left
    :down => :up
    :left => :right
  }
}

pub data Spot { x: Int, y: Int }

pub fn Spot.toward(self, direction: Direction) -> Spot {
  Spot { x: @x + direction.dx, y: @y + direction.dy }
}

// The squares along a straight line, from the one after this to the end.
pub fn Spot.line_to(self, end: Spot) -> List<Spot> {
  (dx, dy) = (end.x - @x, end.y - @y)
  steps = max(dx.abs(), dy.abs())
  List.filled_by(steps, done => Spot {
    x: @x + nearest(dx * (done + 1), steps),
    y: @y + nearest(dy * (done + 1), steps),
  })
}

fn nearest(dividend: Int, divisor: Int) -> Int { (2 * dividend + divisor).floor_div(2 * divisor) }

expect Spot { x: 3, y: 0 }.line_to(Spot { x: 0, y: 1 })
  == [Spot { x: 2, y: 0 }, Spot { x: 1, y: 1 }, Spot { x: 0, y: 1 }]

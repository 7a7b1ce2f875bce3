fn wind(degrees: [Int]) -> List<Int> {
  var crank = Crank {}, cells = List<Int>()
  for degree in degrees {
    angle = F64(degree) * tau / 360.0
    cells.push(crank.turn_to(100.0 * angle.cos(), 100.0 * angle.sin()))
  }

  cells
}

test "each quarter turn is a cell, all the way round" {
  expect wind([0, 90, 180, 270, 360]) == [0, 1, 1, 1, 1]
  expect wind([360, 270, 180, 90, 0]) == [0, -1, -1, -1, -1]
}

test "a quick flick loses no cell" { expect wind([0, 170]) == [0, 2] }

test "a shaky hand at the tipping point winds once" {
  expect wind([0, 50, 62, 50, 62, 40, 62]) == [0, 0, 1, 0, 0, 0, 0]
}

test "dragging straight through the hub winds nothing" {
  var crank = Crank {}
  for x in [60.0, 5.0, -5.0, -60.0] { expect crank.turn_to(x, 1.0) == 0 }
}

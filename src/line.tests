import ./helpers { Place, cell }

test "a diagonal is drawn as a staircase" {
  expect through([cell(2, 0), cell(0, 2)])
    == [cell(2, 0), cell(1, 0), cell(1, 1), cell(0, 1), cell(0, 2)]
}

test "a line may be one cell" {
  expect through([cell(1, 1)]) == [cell(1, 1)]
  expect through([cell(1, 1), cell(1, 1)]) == [cell(1, 1)]
}

test "a line passes through each of its waypoints" (first: Place, others: List<Place>) {
  route = [first.cell()] + others.map(place => place.cell())
  expect positions_of(route).map(position => through(route)[position]) == route
}

test "the straight line touches every cell that's drawn" (across: i8, down: i8) {
  for drawn in through([cell(0, 0), cell(across, down)]) {
    off_line = (Int(drawn.column) * down - Int(drawn.row) * across).abs()
    expect 2 * off_line <= Int(across).abs() + Int(down).abs()
  }
}

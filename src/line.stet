// Lays a route onto the grid. A route is the cells that were picked while drawing: its start, its
// bends and its end. Each of those is a waypoint, and a leg runs from one to the next. A line is
// all of the cells on the legs, in order.
//
// Each cell of the line shares a side with the next. That's thicker than this program's water
// needs, so that an exported levee also holds in a model whose water moves across corners.
import ./grid { Cell, shares_side }

pub spec fn is_unbroken(line: [Cell]) -> Bool {
  line.size > 0 and every i in 1..line.size { shares_side(line[i - 1], line[i]) }
}

// Whether the line starts at the first waypoint, ends at the last, and has no gap.
pub spec fn joins(line: [Cell], route: [Cell]) -> Bool {
  route.size > 0
    and is_unbroken(line)
    and line[0] == route[0]
    and line[line.size - 1] == route[route.size - 1]
}

pub spec fn steps_between(a: Cell, b: Cell) -> Int {
  (Int(a.column) - b.column).abs() + (Int(a.row) - b.row).abs()
}

// This is 0 on the straight line from the center of `a` to that of `b`. It's positive to the left
// of that line, and negative to the right.
pub spec fn offset(a: Cell, b: Cell, cell: Cell) -> Int {
  (Int(cell.column) - a.column) * (Int(b.row) - a.row)
    - (Int(cell.row) - a.row) * (Int(b.column) - a.column)
}

pub spec fn is_in_box(a: Cell, b: Cell, cell: Cell) -> Bool {
  min(a.column, b.column) <= cell.column <= max(a.column, b.column)
    and min(a.row, b.row) <= cell.row <= max(a.row, b.row)
}

// Whether the straight line from `a` to `b` meets the cell's square, if only at a corner.
pub spec fn meets(a: Cell, b: Cell, cell: Cell) -> Bool {
  is_in_box(a, b, cell) and 2 * offset(a, b, cell).abs() <= steps_between(a, b)
}

// Whether it passes through the inside of that square.
pub spec fn cuts(a: Cell, b: Cell, cell: Cell) -> Bool {
  is_in_box(a, b, cell) and 2 * offset(a, b, cell).abs() < steps_between(a, b)
}

// Whether the line has both ends of a leg, and every cell that the leg cuts.
pub spec fn covers(line: [Cell], a: Cell, b: Cell) -> Bool {
  line.has(b) and every cell: Cell {
    if cuts(a, b, cell) { line.has(cell) }
  }
}

// How many steps along the grid it is from the first waypoint to the one at `last`.
pub spec fn steps_to(route: [Cell], last: Int) -> Int {
  claim result >= 0

  if last <= 0 or last >= route.size { return 0 }
  steps_to(route, last - 1) + steps_between(route[last - 1], route[last])
}

// Whether the line's cells from `first` to `last` are all on the leg from `a` to `b`, and each is
// one step farther from `a`.
pub spec fn follows(line: [Cell], first: Int, last: Int, a: Cell, b: Cell) -> Bool {
  0 <= first <= last < line.size and every i in first..=last {
    meets(a, b, line[i]) and steps_between(a, line[i]) == i - first
  }
}

// Whether the line has the leg that ends at the waypoint `to`, in its place and whole.
pub spec fn has_leg(line: [Cell], route: [Cell], to: Int) -> Bool {
  0 < to < route.size
    and follows(line, steps_to(route, to - 1), steps_to(route, to), route[to - 1], route[to])
    and covers(line, route[to - 1], route[to])
}

// Whether the line is the straight legs from each waypoint to the next, and nothing else.
pub spec fn is_straight(line: [Cell], route: [Cell]) -> Bool {
  line.size == steps_to(route, route.size - 1) + 1
    and every to in 1..route.size { has_leg(line, route, to) }
}

// Returns where each waypoint is in the line through them.
pub fn positions_of(route: [Cell]) -> List<Size> {
  require route.size > 0

  claim result.size == route.size and result.is_sorted()
  claim every i, position in result { position == steps_to(route, i) }

  var positions: List<Size> = [0]
  for to in 1..route.size {
    positions.push(positions[to - 1] + distance(route[to - 1], route[to]))
  }

  positions
}

pub fn through(route: [Cell]) -> List<Cell> {
  require route.size > 0

  claim joins(result, route) and is_straight(result, route)
  claim every i, waypoint in route { result.get(steps_to(route, i)) == waypoint }

  var line: List<Cell> = [route[0]]
  for to in 1..route.size {
    invariant line.size == steps_to(route, to - 1) + 1
    invariant every earlier in 1..to { has_leg(line, route, earlier) }

    add_leg(edit line, route[to - 1], route[to])
  }

  line
}

fn add_leg(edit line: List<Cell>, start: Cell, end: Cell) {
  proved require is_unbroken(line) and line[line.size - 1] == start

  claim line.size == (old line).size + steps_between(start, end)
  claim every i, cell in old line { line[i] == cell }
  claim is_unbroken(line) and line[line.size - 1] == end
  claim follows(line, (old line).size - 1, line.size - 1, start, end) and covers(line, start, end)

  length = distance(start, end)
  var cell = start
  for done in 0..length {
    invariant is_unbroken(line) and line[line.size - 1] == cell
    invariant distance(cell, end) == length - done
    invariant follows(line, (old line).size - 1, line.size - 1, start, end)
    invariant every other: Cell {
      if cuts(start, end, other) and steps_between(start, other) <= done { line.has(other) }
    }

    cell = next_cell(start, cell, end)
    line.push(cell)
    prove every other: Cell {
      if cuts(start, end, other) and steps_between(start, other) == done + 1 { other == cell }
    } by {
      one_cell_at_each_step(start, end, cell, other)
    }
  }
}

// Whether the cell at `position` is an end, or isn't halfway between the cells before and after it.
pub spec fn turns_or_ends(line: [Cell], position: Int) -> Bool {
  if position <= 0 or position >= line.size - 1 { return true }

  (before, here, after) = (line[position - 1], line[position], line[position + 1])
  before.column + after.column != 2 * here.column or before.row + after.row != 2 * here.row
}

// Whether the line goes in at one side of the cell at `position`, and out at the opposite side.
pub fn runs_straight(line: [Cell], position: Int) -> Bool {
  (some(before), some(after)) = (line.get(position - 1), line.get(position + 1)) else return false
  (before.column == after.column) != (before.row == after.row)
}

fn distance(a: Cell, b: Cell) -> Int {
  (Int(a.column) - b.column).abs() + (Int(a.row) - b.row).abs()
}

// Steps toward `end`, by the side that a straight line from `start` leaves this cell.
fn next_cell(start: Cell, here: Cell, end: Cell) -> Cell {
  require here != end

  claim shares_side(here, result) and distance(result, end) == distance(here, end) - 1
  claim if meets(start, end, here) { meets(start, end, result) }

  across = Cell { ..here, column: here.column + if end.column > here.column { 1 } else { -1 } }
  down = Cell { ..here, row: here.row + if end.row > here.row { 1 } else { -1 } }
  if here.row == end.row { return across }
  if here.column == end.column { return down }

  // These are how far along the line meets the next column and the next row, in a common unit.
  to_column = (2 * (Int(here.column) - start.column).abs() + 1) * (Int(end.row) - start.row).abs()
  to_row = (2 * (Int(here.row) - start.row).abs() + 1) * (Int(end.column) - start.column).abs()
  if to_column <= to_row { across } else { down }
}

// Of the cells that are equally many steps from `a`, the line cuts none but the one that it meets.
proof fn one_cell_at_each_step(a: Cell, b: Cell, met: Cell, cut: Cell) {
  require meets(a, b, met), cuts(a, b, cut), steps_between(a, met) == steps_between(a, cut)

  claim met == cut

  gap = (Int(cut.column) - met.column).abs()
  prove (offset(a, b, cut) - offset(a, b, met)).abs() == gap * steps_between(a, b) by {
    cases a.column <= b.column
  }
}

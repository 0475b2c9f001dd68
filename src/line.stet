// Lays a line that's drawn from point to point onto the grid.
//
// Each cell of the line shares a side with the next. That's thicker than this program's water
// needs, so that an exported levee also holds in a model whose water moves across corners.
import ./grid { Cell, shares_side }

// A cell of a line. It's `done` steps along a leg of `length` steps, between the points at the
// positions `from` and `to`.
pub data Station { cell: Cell, from: Size, to: Size, done: u32, length: u32 }
  where 1 <= done <= length

pub spec fn is_unbroken(line: [Station]) -> Bool {
  line.size > 0 and every i in 1..line.size { shares_side(line[i - 1].cell, line[i].cell) }
}

// Whether the line starts at the first point, ends at the last, and has no gap.
pub spec fn joins(line: [Station], points: [Cell]) -> Bool {
  points.size > 0
    and is_unbroken(line)
    and line[0].cell == points[0]
    and line[line.size - 1].cell == points[points.size - 1]
    and every station in line { station.from < points.size and station.to < points.size }
}

pub spec fn steps_between(a: Cell, b: Cell) -> Int {
  (Int(a.column) - b.column).abs() + (Int(a.row) - b.row).abs()
}

// This is 0 on the straight line from the center of `a` to that of `b`. It's positive to the left
// of that line, and negative to the right.
pub spec fn offset(a: Cell, b: Cell, cell: Cell) -> Int {
  (Int(cell.column) - a.column) * (Int(b.row) - a.row)
    - (Int(cell.row) - a.row) * (Int(b.column) - a.column)
}

pub spec fn is_in_box(a: Cell, b: Cell, cell: Cell) -> Bool {
  min(a.column, b.column) <= cell.column <= max(a.column, b.column)
    and min(a.row, b.row) <= cell.row <= max(a.row, b.row)
}

// Whether the straight line from `a` to `b` meets the cell's square, if only at a corner.
pub spec fn meets(a: Cell, b: Cell, cell: Cell) -> Bool {
  is_in_box(a, b, cell) and 2 * offset(a, b, cell).abs() <= steps_between(a, b)
}

// Whether it passes through the inside of that square.
pub spec fn cuts(a: Cell, b: Cell, cell: Cell) -> Bool {
  is_in_box(a, b, cell) and 2 * offset(a, b, cell).abs() < steps_between(a, b)
}

pub spec fn passes(line: [Station], cell: Cell) -> Bool {
  any station in line { station.cell == cell }
}

// Whether the station is on its leg, as far along as it says.
pub spec fn is_on_leg(station: Station, points: [Cell]) -> Bool {
  station.from < points.size
    and station.to < points.size
    and meets(points[station.from], points[station.to], station.cell)
    and (station.to == 0
      or (station.length == steps_between(points[station.from], points[station.to])
        and station.done == steps_between(points[station.from], station.cell)))
}

// Whether the line stays in the station's cell from the end of its leg to the point at `last`.
pub spec fn rests(station: Station, points: [Cell], last: Int) -> Bool {
  station.to <= last < points.size and every i in station.to..=last { points[i] == station.cell }
}

// Whether `after` is on the same leg as `before`, or starts the next one that has any length.
pub spec fn comes_next(before: Station, after: Station, points: [Cell]) -> Bool {
  after.to == after.from + 1
    and ((before.from == after.from and before.to == after.to) or rests(before, points, after.from))
}

// Whether the line takes the legs in order, and strays from none.
pub spec fn follows(line: [Station], points: [Cell]) -> Bool {
  line.size > 0
    and line[0].from == 0
    and line[0].to == 0
    and (every station in line { is_on_leg(station, points) })
    and every i in 1..line.size { comes_next(line[i - 1], line[i], points) }
}

// Whether the line has both ends of a leg, and every cell that the leg cuts.
pub spec fn covers(line: [Station], a: Cell, b: Cell) -> Bool {
  passes(line, b) and every cell: Cell {
    if cuts(a, b, cell) { passes(line, cell) }
  }
}

// Whether the line is the straight legs from each point to the next, and nothing else.
pub spec fn is_straight(line: [Station], points: [Cell]) -> Bool {
  follows(line, points)
    and rests(line[line.size - 1], points, points.size - 1)
    and every to in 1..points.size { covers(line, points[to - 1], points[to]) }
}

// How many steps along the grid it is from the first point to the one at `last`.
pub spec fn steps_to(points: [Cell], last: Int) -> Int {
  if last <= 0 or last >= points.size { return 0 }
  steps_to(points, last - 1) + steps_between(points[last - 1], points[last])
}

// Returns where each point is in the line through them.
pub fn positions_of(points: [Cell]) -> List<Size> {
  require points.size > 0

  claim result.size == points.size and result.is_sorted()
  claim every i, position in result { position == steps_to(points, i) }

  var positions: List<Size> = [0]
  for to in 1..points.size {
    positions.push(positions[to - 1] + distance(points[to - 1], points[to]))
  }

  positions
}

pub fn through(points: [Cell]) -> List<Station> {
  require points.size > 0

  claim joins(result, points) and is_straight(result, points)
  claim result.size == steps_to(points, points.size - 1) + 1
  claim every i, point in points { result.get(steps_to(points, i))?.cell == point }

  var line: List<Station> = [Station { cell: points[0], from: 0, to: 0, done: 1, length: 1 }]
  for to in 1..points.size {
    invariant is_unbroken(line)
      and line[0].cell == points[0]
      and line[line.size - 1].cell == points[to - 1]
    invariant follows(line, points) and rests(line[line.size - 1], points, to - 1)
    invariant every earlier in 1..to { covers(line, points[earlier - 1], points[earlier]) }

    length = u32(distance(points[to - 1], points[to]))
    var cell = points[to - 1]
    for done in 0..length {
      invariant is_unbroken(line) and line[0].cell == points[0] and line[line.size - 1].cell == cell
      invariant distance(cell, points[to]) == length - done
      invariant meets(points[to - 1], points[to], cell) and follows(line, points)
      invariant if done == 0 {
        rests(line[line.size - 1], points, to - 1)
      } else {
        line[line.size - 1].from == to - 1 and line[line.size - 1].to == to
      }

      invariant every earlier in 1..to { covers(line, points[earlier - 1], points[earlier]) }
      invariant every other: Cell {
        if cuts(points[to - 1], points[to], other)
            and steps_between(points[to - 1], other) <= done {
          passes(line, other)
        }
      }

      cell = next_cell(points[to - 1], cell, points[to])
      line.push(Station { cell, from: to - 1, to, done: done + 1, length })
      prove every other: Cell {
        if cuts(points[to - 1], points[to], other)
            and steps_between(points[to - 1], other) == done + 1 {
          other == cell
        }
      } by {
        one_cell_at_each_step(points[to - 1], points[to], cell, other)
      }
    }
  }

  line
}

// Whether the cell at `index` is an end, or isn't halfway between the cells before and after it.
pub spec fn turns_or_ends(line: [Station], index: Int) -> Bool {
  if index <= 0 or index >= line.size - 1 { return true }

  (before, here, after) = (line[index - 1].cell, line[index].cell, line[index + 1].cell)
  before.column + after.column != 2 * here.column or before.row + after.row != 2 * here.row
}

// Whether the line goes in at one side of the cell at `index`, and out at the opposite side.
pub fn runs_straight(line: [Station], index: Int) -> Bool {
  (some(before), some(after)) = (line.get(index - 1), line.get(index + 1)) else return false
  (before.cell.column == after.cell.column) != (before.cell.row == after.cell.row)
}

fn distance(a: Cell, b: Cell) -> Int {
  (Int(a.column) - b.column).abs() + (Int(a.row) - b.row).abs()
}

// Steps toward `end`, by the side that a straight line from `start` leaves this cell.
fn next_cell(start: Cell, here: Cell, end: Cell) -> Cell {
  require here != end

  claim shares_side(here, result) and distance(result, end) == distance(here, end) - 1
  claim if meets(start, end, here) { meets(start, end, result) }

  across = Cell { ..here, column: here.column + if end.column > here.column { 1 } else { -1 } }
  down = Cell { ..here, row: here.row + if end.row > here.row { 1 } else { -1 } }
  if here.row == end.row { return across }
  if here.column == end.column { return down }

  // These are how far along the line meets the next column and the next row, in a common unit.
  to_column = (2 * (Int(here.column) - start.column).abs() + 1) * (Int(end.row) - start.row).abs()
  to_row = (2 * (Int(here.row) - start.row).abs() + 1) * (Int(end.column) - start.column).abs()
  if to_column <= to_row { across } else { down }
}

// Of the cells that are equally many steps from `a`, the line cuts none but the one that it meets.
proof fn one_cell_at_each_step(a: Cell, b: Cell, met: Cell, cut: Cell) {
  require meets(a, b, met), cuts(a, b, cut), steps_between(a, met) == steps_between(a, cut)

  claim met == cut

  gap = (Int(cut.column) - met.column).abs()
  prove (offset(a, b, cut) - offset(a, b, met)).abs() == gap * steps_between(a, b) by {
    cases a.column <= b.column
  }
}

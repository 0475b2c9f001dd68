// Lays a line that's drawn from point to point onto the grid.
//
// Each cell of the line shares a side with the next. That's thicker than this program's water
// needs, so that an exported levee also holds in a model whose water moves across corners.
import ./grid { Cell, shares_side }

// A cell of a line. It's `done` steps along a leg of `length` steps, between the points at the
// positions `from` and `to`.
pub data Station { cell: Cell, from: Size, to: Size, done: u32, length: u32 }
  where 1 <= done <= length

pub spec fn is_unbroken(line: [Station]) -> Bool {
  line.size > 0 and every i in 1..line.size { shares_side(line[i - 1].cell, line[i].cell) }
}

// Whether the line starts at the first point, ends at the last, and has no gap.
pub spec fn joins(line: [Station], points: [Cell]) -> Bool {
  points.size > 0
    and is_unbroken(line)
    and line[0].cell == points[0]
    and line[line.size - 1].cell == points[points.size - 1]
    and every station in line { station.from < points.size and station.to < points.size }
}

pub fn through(points: [Cell]) -> List<Station> {
  require points.size > 0

  claim joins(result, points)

  var line: List<Station> = [Station { cell: points[0], from: 0, to: 0, done: 1, length: 1 }]
  for to in 1..points.size {
    invariant is_unbroken(line)
      and line[0].cell == points[0]
      and line[line.size - 1].cell == points[to - 1]

    length = u32(distance(points[to - 1], points[to]))
    var cell = points[to - 1]
    for done in 0..length {
      invariant is_unbroken(line) and line[0].cell == points[0] and line[line.size - 1].cell == cell
      invariant distance(cell, points[to]) == length - done

      cell = next_cell(points[to - 1], cell, points[to])
      line.push(Station { cell, from: to - 1, to, done: done + 1, length })
    }
  }

  line
}

fn distance(a: Cell, b: Cell) -> Int {
  (Int(a.column) - b.column).abs() + (Int(a.row) - b.row).abs()
}

// Steps toward `end`, by the side that a straight line from `start` leaves this cell.
fn next_cell(start: Cell, here: Cell, end: Cell) -> Cell {
  require here != end

  claim shares_side(here, result) and distance(result, end) == distance(here, end) - 1

  across = Cell { ..here, column: here.column + if end.column > here.column { 1 } else { -1 } }
  down = Cell { ..here, row: here.row + if end.row > here.row { 1 } else { -1 } }
  if here.row == end.row { return across }
  if here.column == end.column { return down }

  // These are how far along the line meets the next column and the next row, in a common unit.
  to_column = (2 * (Int(here.column) - start.column).abs() + 1) * (Int(end.row) - start.row).abs()
  to_row = (2 * (Int(here.row) - start.row).abs() + 1) * (Int(end.column) - start.column).abs()
  if to_column <= to_row { across } else { down }
}

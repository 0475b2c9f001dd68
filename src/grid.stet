// A rectangle of cells. Columns count from the west and rows from the north, both from 0.

pub data Cell { column: i32, row: i32 }

pub spec fn shares_side(a: Cell, b: Cell) -> Bool {
  (a.row == b.row and (a.column == b.column + 1 or b.column == a.column + 1))
    or (a.column == b.column and (a.row == b.row + 1 or b.row == a.row + 1))
}

// A box of cells, which includes both of these corners.
pub data Area { northwest: Cell, southeast: Cell }

pub fn Area.between(a: Cell, b: Cell) -> Area {
  Area {
    northwest: Cell { column: min(a.column, b.column), row: min(a.row, b.row) },
    southeast: Cell { column: max(a.column, b.column), row: max(a.row, b.row) },
  }
}

pub fn Area.of(cell: Cell) -> Area { Area.between(cell, cell) }

pub fn Area.has(self, cell: Cell) -> Bool {
  @northwest.column <= cell.column <= @southeast.column
    and @northwest.row <= cell.row <= @southeast.row
}

pub type Extent = i32 where it >= 1

// The size of a map, which says where its edges are.
pub data Outline { columns: Extent, rows: Extent }

// Whether `start` and `cell` are on one edge of the map, and `end` isn't on that edge.
pub fn Outline.is_on_way_off_edge(self, cell: Cell, start: Cell, end: Cell) -> Bool {
  ((cell.row == 0 or cell.row == @rows - 1) and start.row == cell.row and end.row != cell.row)
    or ((cell.column == 0 or cell.column == @columns - 1)
      and start.column == cell.column
      and end.column != cell.column)
}

pub type Grid<T> { pub readonly columns: Extent, pub readonly rows: Extent, lines: List<List<T>> }
  claim @lines.size == @rows and every line in @lines { line.size == @columns }

pub fn Grid.filled<T: Copy + Owned>(columns: Extent, rows: Extent, value: T) -> Grid<T> {
  claim result.columns == columns and result.rows == rows
  claim every cell: Cell {
    if result.has(cell) { identical(result.at(cell), value) }
  }

  Grid { columns, rows, lines: List.filled(rows, List.filled(columns, value)) }
}

pub fn Grid.outline(self) -> Outline { Outline { columns: @columns, rows: @rows } }

pub fn Grid.area(self) -> Area {
  Area.between(Cell { column: 0, row: 0 }, Cell { column: @columns - 1, row: @rows - 1 })
}

pub fn Grid.has(self, cell: Cell) -> Bool { 0 <= cell.column < @columns and 0 <= cell.row < @rows }

pub fn Grid.at<T: Copy>(self, cell: Cell) -> T {
  require @has(cell)

  @lines[cell.row][cell.column]
}

pub fn Grid.set<T: Copy>(edit self, cell: Cell, take value: T) {
  require @has(cell)

  claim @columns == old @columns and @rows == old @rows
  claim every other: Cell {
    if @has(other) {
      identical(@at(other), if other == cell { value } else { (old self).at(other) })
    }
  }

  @lines[cell.row][cell.column] = value
}

test "setting a cell leaves the others alone" {
  var grid = Grid.filled(3, 2, 0)
  grid.set(Cell { column: 2, row: 0 }, 7)
  expect grid.lines == [[0, 0, 7], [0, 0, 0]] and grid.at(Cell { column: 2, row: 0 }) == 7
  expect grid.has(Cell { column: 2, row: 1 }) and not grid.has(Cell { column: 1, row: 2 })
}

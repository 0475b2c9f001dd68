// Which part of the map is on the screen, and at what scale. The screen shows *tiles*, each of
// which stands for a square of cells.
import ./grid { Area, Cell, Extent }

// `tiles` has the number of cells along a tile's side. `numbers` has a large tile for each cell,
// with room for its height.
pub type Zoom = whole_map | tiles(Extent) | numbers

pub type Viewport {
  pub readonly zoom: Zoom,
  // The number of cells along a tile's side.
  pub readonly scale: Extent,
  // A tile's size in characters.
  pub readonly tile_width: Size,
  pub readonly tile_height: Size,
  // The number of tiles on the screen.
  pub readonly across: Size,
  pub readonly down: Size,
  map: (Extent, Extent),
  fitting_scale: Extent,
  first_tile: (Int, Int),
}

// Keeps the cursor in the middle, as far as the map's edges allow. Sizes are columns and rows.
pub fn Viewport.new(
  map: (Extent, Extent),
  screen: (Size, Size),
  zoom: Zoom,
  cursor: Cell,
) -> Viewport {
  // Two characters side by side are about square.
  fitting_scale =
    Extent(max(Int(map.0).ceil_div(max(screen.0 / 2, 1)), Int(map.1).ceil_div(max(screen.1, 1))))
  (scale, tile_width, tile_height): (Extent, Size, Size) = match zoom {
    :whole_map => (fitting_scale, 2, 1)
    :tiles(cells) => (cells, 2, 1)
    :numbers => (1, 6, 2)
  }

  (left, across) = window(Int(map.0).ceil_div(scale), screen.0 / tile_width, cursor.column / scale)
  (top, down) = window(Int(map.1).ceil_div(scale), screen.1 / tile_height, cursor.row / scale)
  Viewport {
    zoom,
    scale,
    tile_width,
    tile_height,
    across,
    down,
    map,
    fitting_scale,
    first_tile: (left, top),
  }
}

// Returns the first tile that's shown along one axis, and how many are.
fn window(total: Size, room: Size, focus: Int) -> (Int, Size) {
  shown = min(total, room)
  ((focus - shown / 2).clamp(0, total - shown), shown)
}

// Returns the cells of a tile, by its position on the screen.
pub fn Viewport.tile(self, x: Size, y: Size) -> Area {
  @tile_around(Cell {
    column: i32((@first_tile.0 + x) * @scale),
    row: i32((@first_tile.1 + y) * @scale),
  })
}

// Returns the cells that share a tile with this one.
pub fn Viewport.tile_around(self, cell: Cell) -> Area {
  northwest = Cell { column: cell.column / @scale * @scale, row: cell.row / @scale * @scale }
  Area { northwest, southeast: @moved(northwest, @scale - 1, @scale - 1) }
}

// Returns the position on the screen of the tile that shows a cell, if any does.
pub fn Viewport.position_of(self, cell: Cell) -> (Int, Int)? {
  (x, y) = (cell.column / @scale - @first_tile.0, cell.row / @scale - @first_tile.1)
  if 0 <= x < @across and 0 <= y < @down { (x, y) } else { none }
}

// Moves by some cells, and stops at the map's edge.
pub fn Viewport.moved(self, cell: Cell, east: Int, south: Int) -> Cell {
  Cell {
    column: i32((cell.column + east).clamp(0, @map.0 - 1)),
    row: i32((cell.row + south).clamp(0, @map.1 - 1)),
  }
}

pub fn Viewport.closer(self) -> Zoom {
  if @scale == 1 { :numbers } else { :tiles(@scale / 2) }
}

pub fn Viewport.farther(self) -> Zoom {
  wider = if @zoom is :numbers { 1 } else { Int(@scale) * 2 }
  if wider >= @fitting_scale { :whole_map } else { :tiles(Extent(wider)) }
}

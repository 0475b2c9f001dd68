import ./helpers { cell }

fn viewport_at(zoom: Zoom, cursor: Cell) -> Viewport {
  Viewport.new((100, 50), (40, 20), zoom, cursor)
}

test "zooming goes from the whole map to numbers, and back" {
  var zoom = Zoom.whole_map, seen = List<Zoom>()
  for is_closer in [true, true, true, true, false, false, false, false, false] {
    view = viewport_at(zoom, cell(0, 0))
    zoom = if is_closer { view.closer() } else { view.farther() }
    seen.push(zoom)
  }

  expect seen == [
    :tiles(2),
    :tiles(1),
    :numbers,
    :numbers,
    :tiles(1),
    :tiles(2),
    :tiles(4),
    :whole_map,
    :whole_map,
  ]
}

test "the whole map fits, and a tile at its edge is cut short" {
  view = Viewport.new((101, 50), (40, 20), :whole_map, cell(0, 0))
  expect (view.scale, view.across, view.down) == (6, 17, 9)
  expect view.tile(16, 8) == Area.between(cell(96, 48), cell(100, 49))
}

test "the cursor's tile is always on the screen" (column: u8, row: u8, scale: u8) {
  cursor = cell(i32(column) % 100, i32(row) % 50)
  view = viewport_at(each(Zoom.whole_map, :numbers, :tiles(i32(scale) + 1)), cursor)
  (x, y) = view.position_of(cursor) else panic("the cursor is off the screen")
  expect view.tile(Size(x), Size(y)).has(cursor)
    and view.tile(Size(x), Size(y)) == view.tile_around(cursor)
}

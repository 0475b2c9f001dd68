const header = "ncols 3\nnrows 2\nxllcorner 100\nyllcorner 200\ncellsize 10\n"

fn levels_in(text: Str) -> List<Level> {
  ground = parse(text).ground
  var levels = List<Level>()
  for row in 0..ground.rows {
    for column in 0..ground.columns { levels.push(ground.at(Cell { column, row })) }
  }

  levels
}

test "heights are read by rows, wherever the lines break" {
  body = each("1 2.5 -3\n4 5 6\n", "1 2.5\r\n-3\t4\r\n\r\n 5 6")
  expect levels_in(header + body) == [1, 2.5, -3, 4, 5, 6]
  expect parse(header + body).placement == Placement { west: 100.0, south: 200.0, cell_size: 10.0 }
}

test "a header may be in capitals and any order, and give the first cell's center" {
  map = parse("\u{feff}NROWS 1\r\nNCOLS 1\r\nCELLSIZE 10\r\nXLLCENTER 5\r\nYLLCENTER 25\r\n7")
  expect map.placement == Placement { west: 0.0, south: 20.0, cell_size: 10.0 }
}

test "the first row is the northernmost" {
  expect parse("{header}1 2 3 4 5 6").center_of(Cell { column: 2, row: 0 }) == (125.0, 215.0)
}

test "a cell with no data is bottomless, however the marker is spelled" {
  expect levels_in("{header}-9999 -9999.0 0 0 0 0")[..3] == [bottomless, bottomless, 0]
  expect levels_in("{header}NODATA_value nan\nnan -9999 0 0 0 0")[..2] == [bottomless, -9999]
  expect levels_in("{header}NODATA_value -3.4e+38\n-3.40E38 1 0 0 0 0")[..2] == [bottomless, 1]
}

test "a damaged file is refused, with the reason" {
  expect parse("") fails :missing_header("ncols")
  expect parse(header.replace("yllcorner 200\n", "")) fails :missing_header("yllcorner")
  expect parse(
    header.replace("ncols 3", each("ncols 0", "ncols", "ncols 3 4", "ncols 3\nncols 3"))
  ) fails :bad_header("ncols")
  expect parse(header.replace("size 10", each("size 0", "size inf"))) fails :bad_header("cellsize")
  expect parse("{header}1 2 3 4 5") fails :wrong_count(6, 5)
  expect parse("{header}1 2 3 4 5 6 7") fails :wrong_count(6, 7)
  expect parse("{header}1 2 3 4 -32768 6") fails :bad_height(Cell { column: 1, row: 1 }, "-32768")
}

test "a header has to put the map in one place" {
  expect parse("{header}xllcenter 5\n1 2 3 4 5 6") fails :bad_header("xllcenter")
  far = header.replace("xllcorner 100", "xllcenter -1.7e308").replace("size 10", "size 1e308")
  expect parse("{far}1 2 3 4 5 6") fails :bad_header("xllcenter")
}

test "a huge header on a small file allocates nothing" {
  huge = header.replace("ncols 3", "ncols 2000000000").replace("nrows 2", "nrows 2000000000")
  expect parse("{huge}1") fails :wrong_count(4_000_000_000_000_000_000, 1)
}

test "no damage makes the reader panic" (position: u8, inserted: Text, is_cut: Bool) {
  whole = "{header}NODATA_value -1\n1 2.5 -1\n4 5 6\n"
  at = position % whole.size
  _ = parse(whole[..at] + inserted + if is_cut { "" } else { whole[at..] }) catch _ { return }
}

test "a map reads back as it was written" (levels: [Level; 4], west: i32, size: u16) {
  var ground = Grid<Level>.filled(2, 3, bottomless)
  for i, level in levels {
    ground.set(Cell { column: i32(i % 2), row: i32(i / 2) }, level)
  }

  ground.set(Cell { column: 0, row: 2 }, each(Level(-9999), 0))

  placement = Placement { west: F64(west) / 7.0, south: -1e-9, cell_size: 1.0 / (F64(size) + 1.0) }
  map = HeightMap { placement, ground }
  expect parse(write(map, cell => ground.at(cell))) == map
}

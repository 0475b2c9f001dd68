// The Esri ASCII grid format (.asc), which GIS programs and surge models read and write.
import ./grid { Cell, Extent, Grid }
import ./heights { Level, bottomless }

// Where a map lies, in its own coordinates. `west` and `south` are its outer edges.
pub data Placement { west: F64, south: F64, cell_size: F64 }

pub data HeightMap { placement: Placement, ground: Grid<Level> }

// Returns the map coordinates of a cell's center.
pub fn HeightMap.center_of(self, cell: Cell) -> (F64, F64) {
  (
    @placement.west + (F64(cell.column) + 0.5) * @placement.cell_size,
    @placement.south + (F64(@ground.rows - cell.row) - 0.5) * @placement.cell_size,
  )
}

pub type Problem =
  | missing_header(Text)
  | bad_header(Text)
  | wrong_count(expected: Int, found: Int)
  | bad_height(cell: Cell, word: Text)

pub Problem is Shown {
  fn text(self) -> LogLine {
    match self {
      :missing_header(name) => "it isn't an Esri ASCII grid, since its header has no {name}"
      :bad_header(name) => "the header's {name} isn't valid"
      :wrong_count(expected, found) => "the header calls for {expected} heights, but it has {found}"
      :bad_height(cell, word) =>
        "column {cell.column}, row {cell.row} has {word}, which isn't a height in meters"
    }
  }
}

const header_names: List<Text> = [
  "ncols", "nrows", "xllcorner", "xllcenter", "yllcorner", "yllcenter", "cellsize", "nodata_value",
]

// The format's marker for missing data, if the header names none.
const usual_no_data = "-9999"

type Header { values: Map<Text, Text> }

pub fn parse(text: Str) -> HeightMap {
  (header, body) = split_header(text.trim_prefix("\u{feff}"))
  columns = header.extent("ncols")
  rows = header.extent("nrows")
  cell_size = header.number("cellsize")
  if cell_size <= 0.0 { fail Problem.bad_header("cellsize") }

  placement = Placement {
    west: header.edge("xll", cell_size),
    south: header.edge("yll", cell_size),
    cell_size,
  }

  no_data = header.values.get("nodata_value") else usual_no_data
  HeightMap { placement, ground: parse_ground(body, columns, rows, no_data) }
}

// Returns the header, and the text that follows it.
fn split_header(text: Str) -> (Header, Str) {
  var values = Map<Text, Text>(), rest = text
  loop {
    (line, after) = rest.trim_start().cut('\n')
    var words = line.words()
    name = (words.next() else break).lower_ascii()
    if not header_names.has(name) { break }

    value = words.next() else fail Problem.bad_header(name)
    if values.has(name) or words.next() is not none { fail Problem.bad_header(name) }
    values[name] = value
    rest = after else ""
  }

  (Header { values }, rest)
}

fn Header.word(self, name: Str) -> Str { @values.get(name) else fail Problem.missing_header(name) }

fn Header.extent(self, name: Str) -> Extent {
  count = @word(name).to_int() else fail Problem.bad_header(name)
  Extent.of(count) else fail Problem.bad_header(name)
}

fn Header.number(self, name: Str) -> F64 {
  if @word(name).to_float() is some(number) and number.is_finite() { return number }
  fail Problem.bad_header(name)
}

// A header may give the corner of the southwest cell, or its center.
fn Header.edge(self, axis: Str, cell_size: F64) -> F64 {
  center = "{axis}center"
  if not @values.has(center) { return @number("{axis}corner") }

  corner = @number(center) - cell_size / 2.0
  if @values.has("{axis}corner") or not corner.is_finite() { fail Problem.bad_header(center) }
  corner
}

fn parse_ground(body: Str, columns: Extent, rows: Extent, no_data: Str) -> Grid<Level> {
  // Counting comes first, so that a wrong header can't ask for more memory than the file fills.
  expected = Int(columns) * rows
  found = body.words().count()
  if found != expected { fail Problem.wrong_count(expected, found) }

  no_data_number = no_data.to_float()
  var ground = Grid<Level>.filled(columns, rows, bottomless), words = body.words()
  for row in 0..rows {
    for column in 0..columns {
      word = words.next() else panic("the words were counted")
      if word == no_data or (no_data_number is not none and word.to_float() == no_data_number) {
        continue
      }

      cell = Cell { column, row }
      height = heights.parse(word) else fail Problem.bad_height(cell, word.first_bytes(40))
      ground.set(cell, height)
    }
  }

  ground
}

// Writes a grid that lies where `map` does. A bottomless cell is written as having no data.
pub fn write(map: HeightMap, level_at: fn(Cell) -> Level) -> Text {
  no_data = unused_marker(map, level_at)
  var text = """
    ncols {map.ground.columns}
    nrows {map.ground.rows}
    xllcorner {map.placement.west}
    yllcorner {map.placement.south}
    cellsize {map.placement.cell_size}
    NODATA_value {no_data}

    """
  for row in 0..map.ground.rows {
    for column in 0..map.ground.columns {
      if column > 0 { text.push(' ') }
      level = level_at(Cell { column, row })
      if level == bottomless {
        text.add(no_data)
      } else {
        text.add("{level}".without_trailing_zeros())
      }
    }

    text.push('\n')
  }

  text
}

// Some models know only the usual marker, so that's used unless it's also a real depth on this map.
fn unused_marker(map: HeightMap, level_at: fn(Cell) -> Level) -> Text {
  for row in 0..map.ground.rows {
    for column in 0..map.ground.columns {
      if level_at(Cell { column, row }) == -9999 { return "-99999" }
    }
  }

  usual_no_data
}

// Heights above the map's datum. They're exact to the millimeter, so that a crest and a sea level
// that look the same are the same.

pub type Meters = Decimal(3)

// The height of ground, a crest or a pipe. The range is wider than Earth needs, and is there to
// catch a marker for missing data, such as -32768, that a file doesn't declare.
pub type Height = Meters where -20_000 < it < 20_000

// A height, or `bottomless`.
pub type Level = Meters where -20_000 <= it < 20_000

// The floor of a cell that has no data. It's below every height, so water passes at any level.
pub const bottomless: Level = -20_000

// Reads a number of meters, and rounds it to the millimeter.
pub fn parse(text: Str) -> Height? {
  meters = Meters.read(text) else (try Meters.from_float(try text.to_float(), :half_even))
  Height.of(meters)
}

expect parse("3.5") == 3.5 and parse("-2") == -2 and parse("1e2") == 100
expect parse("1.2000000476837158") == 1.2 and parse("-0.0006") == -0.001
expect parse("0.0006") == 0.001 and parse("2.2999999523162842") == 2.3
expect parse(each("", "3m", "nan", "inf", "20000", "-20000", "-3.4e38")) is none

// Writes a level for a person, with millimeters only if it has some.
pub fn text(level: Level) -> Text {
  if level == bottomless { "any level" } else { "{"{level}".trim_suffix("0")} m" }
}

expect text(2) == "2.00 m" and text(-0.125) == "-0.125 m" and text(bottomless) == "any level"

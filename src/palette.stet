// How the map looks. Each mark has characters of its own, so the map can be read without color.
import extra/tui { Color, Style }
import ./barrier { Kind }
import ./grid { Cell }
import ./heights { Level, Meters }

// Two characters, and their style.
pub data Look { glyph: Text, style: Style }

pub fn look(glyph: Str, color: u8, background: u8) -> Look {
  Look { glyph, style: Style { color: :numbered(color), background: :numbered(background) } }
}

pub fn mark(glyph: Str, color: u8, background: u8) -> Look {
  plain = look(glyph, color, background)
  Look { ..plain, style: Style { ..plain.style, bold: true } }
}

pub const cursor = mark("[]", 16, 231)
pub const sea_mark = mark("SS", 16, 51)
pub const culvert_mouth = mark("()", 231, 127)
pub const culvert_pipe = mark("::", 219, 90)
pub const draft = mark("++", 16, 226)
pub const low_spot = mark("!!", 231, 196)
pub const leak = mark("XX", 16, 208)
pub const leaking_low_spot = mark("X!", 231, 196)
pub const neighborhood = mark("oo", 16, 213)
pub const no_data = look("//", 240, 236)

// Ground that's below the sea, but that the sea can't get to.
pub const sheltered = look(" .", 130, 221)

pub table wall(kind: Kind, is_overtopped: Bool) -> Look {
  :levee | false => mark("##", 231, 88)
  :levee | true  => mark("#~", 231, 63)
  :road  | false => mark("==", 231, 238)
  :road  | true  => mark("=~", 231, 63)
}

// An arrow from one cell of the water's way to the next.
pub fn way(from: Cell, to: Cell) -> Look {
  (east, south) = (to.column - from.column, to.row - from.row)
  arrow = if east.abs() >= south.abs() {
    if east > 0 { " >" } else { " <" }
  } else if south > 0 {
    " v"
  } else {
    " ^"
  }

  mark(arrow, 16, 87)
}

pub fn water(depth: Meters) -> Look {
  if depth < 0.5 {
    look(" ~", 153, 39)
  } else if depth < 1.5 {
    look(" ~", 75, 32)
  } else if depth < 3 {
    look(" ~", 33, 26)
  } else {
    look(" ~", 26, 19)
  }
}

pub fn dry(above_sea: Meters) -> Look { look("  ", 16, land_colors[band(above_sea)]) }

pub fn ground(height: Level) -> Look { look(band_glyph(height), 240, land_colors[band(height)]) }

pub fn flood_level(level: Level) -> Look { look(band_glyph(level), 240, risk_colors[band(level)]) }

// A band is a whole number of meters, rounded up. The first takes all that's lower, and the last
// all that's higher.
pub const last_band = 9

fn band(height: Meters) -> Size { height.to_int(:ceiling).clamp(0, last_band) }

fn band_glyph(height: Meters) -> Text { " {band(height)}" }

const land_colors: [u8; 10] = [73, 71, 107, 143, 144, 180, 181, 187, 188, 254]
const risk_colors: [u8; 10] = [32, 203, 209, 215, 222, 229, 193, 151, 115, 109]

// Returns a style for text that has to stand out on this background.
pub fn readable(land: Look) -> Style {
  is_dark = land.style.background is :numbered(19 | 26 | 32 | 236)
  Style { ..land.style, color: :numbered(if is_dark { 231 } else { 16 }) }
}

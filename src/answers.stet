// Reads what's typed at a prompt.
import ./grid { Cell, Grid }
import ./heights { Height, Level }

pub data Refusal { reason: Text }

// Reads a height for each of `count` points, or one height for them all. Only spaces separate
// them, so that 2,5 can't be taken for two heights.
pub fn read_heights(answer: Str, count: Size) -> List<Height> {
  var values = List<Height>()
  for word in answer.words() {
    values.push(heights.parse(word)
      else fail Refusal { reason: "{word} isn't a height, such as 2.5" })
  }

  if values.size == 1 { return List.filled(count, values[0]) }
  if values.size == count { return values }
  if count == 1 { fail Refusal { reason: "Type one height in meters" } }
  fail Refusal { reason: "Type one height in meters, or one for each of the {count} points" }
}

// Writes heights as they would be typed.
pub fn write_heights(values: [Height]) -> Text {
  is_level = values.all(height => height == values[0])
  values.first_items(if is_level { 1 } else { values.size })
    .map(height => "{height}".without_trailing_zeros())
    .join(" ")
}

pub fn read_cell(answer: Str, ground: Grid<Level>) -> Cell {
  if answer.words().map(word => i32.of(try word.to_int())) is [some(column), some(row)]
      and ground.has(Cell { column, row }) {
    return Cell { column, row }
  }

  fail Refusal {
    reason: "Type a column from 0 to {ground.columns - 1} and a row from 0 to {ground.rows - 1}",
  }
}

expect read_heights(" 2.5 ", 3) == [2.5, 2.5, 2.5] and read_heights("1 -2", 2) == [1, -2]
expect read_heights(each("", "1 2 3", "2,5", "1 x", "1e9"), 2) fails Refusal { .. }
expect write_heights([2, 2]) == "2" and write_heights([2, -0.25, 2]) == "2 -0.25 2"
expect read_cell("3 1", Grid<Level>.filled(4, 2, 0)) == Cell { column: 3, row: 1 }

expect read_cell(
  each("", "3", "4 1", "3 -1", "1 1 1", "1 x"),
  Grid<Level>.filled(4, 2, 0),
) fails Refusal { .. }

test "heights that are suggested and accepted don't change" (first: Height, others: List<Height>) {
  values = [first] + others
  expect read_heights(write_heights(values), values.size) == values
}

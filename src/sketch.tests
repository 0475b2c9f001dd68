import ./grid { Outline }
import ./helpers { Wall, cell, levee }

const outline = Outline { columns: 5, rows: 5 }

// A road crosses a higher levee at (2, 1), and a culvert opens on a second levee.
fn crossing() -> Sketch {
  Sketch {
    sea: [cell(0, 0)],
    barriers: [
      levee([cell(2, 0), cell(2, 4)], 3),
      Wall(:road, [cell(1, 1), cell(4, 1)], [1, 2]),
      levee([cell(4, 3), cell(4, 4)], 2),
    ].map(wall => wall.on(outline)),
    culverts: [Culvert { from: cell(1, 3), to: cell(4, 3), invert: 0.5 }],
  }
}

fn name_at(drawn: Sketch, place: Cell) -> Text? { drawn.name(try drawn.feature_in(Area.of(place))) }

test "the feature on top is the one that's found" {
  expect name_at(crossing(), cell(0, 0)) == "sea mark 1"
  expect name_at(crossing(), cell(2, 1)) == "levee 1"
    and name_at(crossing(), cell(3, 1)) == "road 1"
  expect name_at(crossing(), each(cell(1, 3), cell(4, 3))) == "culvert 1"
  expect name_at(crossing(), cell(4, 4)) == "levee 2" and name_at(crossing(), cell(3, 3)) is none
  expect crossing().feature_in(Area.between(cell(3, 4), cell(0, 4))) == :barrier(0)
}

test "a feature's heights can be changed" {
  var drawn = crossing()
  drawn.set_heights(:barrier(1), [4, 4.5])
  drawn.set_heights(:culvert(0), [-1])
  expect drawn.barriers.map(wall => wall.crests()) == [[3, 3], [4, 4.5], [2, 2]]
  expect drawn.culverts[0].invert == -1 and name_at(drawn, cell(2, 1)) == "road 1"
}

test "removing a feature shows what was under it" {
  var drawn = crossing()
  for feature in [Feature.sea(0), :culvert(0), :barrier(0)] { drawn.remove(feature) }
  expect drawn.sea.is_empty() and name_at(drawn, cell(2, 1)) == "road 1"
  expect name_at(drawn, cell(4, 3)) == "levee 1"
}

// Three of each kind, in the columns 0 to 2.
fn three_of_each() -> Sketch {
  columns = [i32(0), 1, 2]
  Sketch {
    sea: columns.map(column => cell(column, 0)),
    barriers: columns.map(column => levee([cell(column, 1)], 2).on(outline)),
    culverts: columns.map(column => Culvert {
      from: cell(column, 2),
      to: cell(column, 3),
      invert: 1,
    }),
  }
}

test "of two features that tie for the top, the later one is found" {
  (row, name) = each((i32(0), "sea mark 2"), (1, "levee 2"), (2, "culvert 2"))
  drawn = three_of_each()
  expect drawn.feature_in(Area.between(cell(0, row), cell(1, row))).map(top => drawn.name(top))
    == name
}

test "erasing a feature keeps the others, in their order" {
  (gone, a, b): (Size, Size, Size) = each((0, 1, 2), (1, 0, 2), (2, 0, 1))
  before = three_of_each()
  var drawn = copy before
  for feature in [Feature.sea(gone), :barrier(gone), :culvert(gone)] { drawn.remove(feature) }
  expect drawn == Sketch {
    sea: [before.sea[a], before.sea[b]],
    barriers: [before.barriers[a], before.barriers[b]],
    culverts: [before.culverts[a], before.culverts[b]],
  }
}

test "changing one feature's height leaves the rest alone" {
  var drawn = three_of_each(), expected = three_of_each()
  drawn.set_heights(:barrier(1), [5])
  drawn.set_heights(:culvert(1), [-1])
  expected.barriers[1] = levee([cell(1, 1)], 5).on(outline)
  expected.culverts[1].invert = -1
  expect drawn == expected
}

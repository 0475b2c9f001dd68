// Naming, finding and changing one thing in a sketch.
part of sketch

// A position in one of the sketch's lists.
pub type Feature = sea(Size) | barrier(Size) | culvert(Size)

// Each kind is numbered from 1, in the order it was drawn.
pub fn Sketch.name(self, feature: Feature) -> Text {
  match feature {
    :sea(index) => "sea mark {index + 1}"
    :culvert(index) => "culvert {index + 1}"
    :barrier(index) => {
      kind = @barriers[index].kind
      "{kind.name} {@barriers[..=index].count(wall => wall.kind == kind)}"
    }
  }
}

// A low spot or a leak that has no feature is natural ground.
pub fn Sketch.name_or_ground(self, feature: Feature?) -> Text {
  if feature is some(drawn) { @name(drawn) } else { "ground" }
}

// Returns what's on top in this area. A culvert is found by its mouths.
pub fn Sketch.feature_in(self, area: Area) -> Feature? {
  if @sea.find_last_where(cell => area.has(cell)) is some(index) { return :sea(index) }
  if @culverts.find_last_where(pipe => area.has(pipe.from) or area.has(pipe.to)) is some(index) {
    return :culvert(index)
  }

  :barrier(try @highest_barrier_in(area))
}

// Of two that tie, this returns the later one.
pub fn Sketch.highest_barrier_in(self, area: Area) -> Size? {
  claim if result is some(index) {
    index < @barriers.size and any i in 0..@barriers[index].cells.size {
      area.has(@barriers[index].cells[i])
        and every wall in @barriers { is_no_higher(wall, area, @barriers[index].crest_at(i)) }
    }
  } else {
    every wall in @barriers { is_no_higher(wall, area, heights.bottomless) }
  }

  var highest: Size? = none, top = heights.bottomless
  for index, wall in @barriers {
    invariant if highest is some(best) {
      best < @barriers.size and has_crest_in(@barriers[best], area, top)
    } else {
      top == heights.bottomless
    }

    for i, cell in wall.cells {
      invariant every done in 0..index { is_no_higher(@barriers[done], area, top) }
      invariant every j in 0..i { not area.has(wall.cells[j]) or wall.crest_at(j) <= top }

      if area.has(cell) and wall.crest_at(i) >= top { (highest, top) = (index, wall.crest_at(i)) }
    }
  }

  highest
}

// Finds the first culvert that carries water at `level` between the two cells, of those whose floor
// is at least `min_floor`.
pub fn Sketch.open_culvert(
  self,
  a: Cell,
  b: Cell,
  level: Level,
  min_floor: Level = heights.bottomless,
) -> Size? {
  claim if result is some(index) {
    @culverts[index].joins(a, b) and min_floor <= @culverts[index].invert <= level
  } else {
    not any pipe in @culverts { pipe.joins(a, b) and min_floor <= pipe.invert <= level }
  }

  @culverts.find_where(pipe => {
    ((pipe.from, pipe.to) == (a, b) or (pipe.from, pipe.to) == (b, a))
      and min_floor <= pipe.invert <= level
  })
}

spec fn has_crest_in(wall: Barrier, area: Area, level: Level) -> Bool {
  any i in 0..wall.cells.size { area.has(wall.cells[i]) and wall.crest_at(i) == level }
}

pub spec fn is_no_higher(wall: Barrier, area: Area, level: Level) -> Bool {
  every i, cell in wall.cells { not area.has(cell) or wall.crest_at(i) <= level }
}

// Returns a barrier's crest heights, or a culvert's invert. A sea mark has none.
pub fn Sketch.heights_of(self, feature: Feature) -> List<Height> {
  match feature {
    :sea(_) => []
    :barrier(index) => @barriers[index].crests()
    :culvert(index) => [@culverts[index].invert]
  }
}

pub fn Sketch.set_heights(edit self, feature: Feature, values: [Height]) {
  require values.size == @heights_of(feature).size

  claim @heights_of(feature) == values
  claim if every i, height in (old self).heights_of(feature) { height <= values[i] } {
    is_raised(old self, self)
  }

  match feature {
    :sea(_) => {}
    :barrier(index) => @barriers[index] = @barriers[index].with_crests(values)
    :culvert(index) => @culverts[index].invert = values[0]
  }
}

pub fn Sketch.remove(edit self, feature: Feature) {
  match feature {
    :sea(index) => _ = @sea.remove(index)
    :barrier(index) => _ = @barriers.remove(index)
    :culvert(index) => _ = @culverts.remove(index)
  }
}

// Why leaving out a culvert across a basin changes no level: the basin's cells flood together
// without it.
part of basins

// Whether the two cells are in one basin, and a single step apart.
spec fn are_linked(water: Flood, a: Cell, b: Cell) -> Bool {
  level_over(water, a, b) is some(level)
    and (shares_side(a, b)
      or any pipe in water.terrain.culverts { pipe.joins(a, b) and pipe.invert < level })
}

// Whether `other` has the same surface, and lacks no culvert but those at a basin's level.
spec fn keeps_links(water: Flood, other: Flood) -> Bool {
  identical(other.terrain.surface, water.terrain.surface) and every pipe in water.terrain.culverts {
    is_at_level(water, pipe) or other.terrain.culverts.has(pipe)
  }
}

// Whether a sea that gets to one of the cells, both with those culverts and without, gets to both.
spec fn flood_together(water: Flood, a: Cell, b: Cell) -> Bool {
  every other: Flood, level: Level {
    if keeps_links(water, other) {
      (water.is_wet(a, level) and other.is_wet(a, level))
        == (water.is_wet(b, level) and other.is_wet(b, level))
    }
  }
}

spec fn has_sound_sets(sets: UnionFind, water: Flood) -> Bool {
  surface = water.terrain.surface
  every a: Cell, b: Cell {
    if surface.has(a)
        and surface.has(b)
        and sets.smallest_in_set(position(surface.columns, a))
          == sets.smallest_in_set(position(surface.columns, b)) {
      flood_together(water, a, b)
    }
  }
}

spec fn Basins.is_sound(self, water: Flood) -> Bool {
  surface = water.terrain.surface
  every a: Cell, b: Cell {
    if surface.has(a)
        and surface.has(b)
        and @numbers.get(position(@columns, a)) == @numbers.get(position(@columns, b)) {
      flood_together(water, a, b)
    }
  }
}

// What a low spot is named for. Ways that share a low spot may leave it differently, so these take
// the cell that a way reaches, and not the spot itself.
import ./flood
import ./grid { Area, Cell }
import ./heights { bottomless }
import ./sketch { Feature }
import ./survey { Survey }

// Says what the way to a cell gets over or through at its low spot, such as "levee 2" or "ground".
pub fn name_on_way_to(survey: Survey, reached: Cell) -> Text {
  survey.sketch.value.name_or_ground(feature_on_way_to(survey, reached))
}

// Returns none if the low spot is natural ground.
fn feature_on_way_to(survey: Survey, reached: Cell) -> Feature? {
  // What's named is exactly as high as the level. A culvert is as high as its floor or its mouth.
  claim survey.flood.at(reached) is some(found) and match result {
    none => survey.map.ground.at(found.low_spot) == found.level
    some(:barrier(index)) =>
      sketch.has_crest(survey.sketch.barriers[index], found.low_spot, found.level)
    some(:culvert(index)) => {
      pipe = survey.sketch.culverts[index]
      (pipe.from == found.low_spot or pipe.to == found.low_spot)
        and max(pipe.invert, survey.flood.terrain.surface.at(found.low_spot)) == found.level
    }
    some(:sea(_)) => false
  }

  // A culvert that's named is on the way.
  claim if result is some(:culvert(index)) {
    way = survey.flood.way_in(reached)
    any i in 1..way.size { survey.sketch.culverts[index].joins(way[i - 1], way[i]) }
  }

  arrival = survey.flood.at(reached) else panic("only a cell that floods has a low spot")
  (cell, level) = (arrival.low_spot, arrival.level)
  proof flood.a_low_spot_is_entered_at_its_level(survey.flood, reached)

  drawn = survey.sketch.value
  is_surface_at_level = survey.flood.terrain.surface.at(cell) == level
  if is_surface_at_level and survey.is_raised_at(cell) {
    return :barrier(survey.raising_barriers(Area.of(cell))[cell])
  }

  // Few spots are at a mouth, and the rest needn't wait for a long way to be followed.
  if not drawn.culverts.any(pipe => pipe.from == cell or pipe.to == cell) { return none }

  // If the mouth is lower than the level, it has to be the pipe's floor that holds the water back.
  min_floor = if is_surface_at_level { bottomless } else { level }

  // The way may come by one culvert and go on by another. The one that brings the water comes
  // first.
  (before, after) = survey.flood.beside_low_spot(reached)
  for other in [before, after] {
    if other == cell { continue }
    if drawn.open_culvert(cell, other, level, min_floor) is some(index) { return :culvert(index) }
  }

  none
}

// Drawing new features, and changing the one under the cursor.
part of app

pub type Tool = barrier(barrier.Kind) | culvert | neighborhood

// What's being drawn. `route` has the waypoints that are fixed, and the cursor is the next.
pub data Draft { tool: Tool, route: List<Cell> } where route.size > 0

pub fn Draft.route_to(self, cursor: Cell) -> List<Cell> {
  if @route.last() == cursor { @route } else { @route + [cursor] }
}

pub fn App.start_drawing(edit self, tool: Tool) { @draft = Draft { tool, route: [@cursor] } }

pub fn App.add_bend(edit self) {
  draft = @draft else return
  @draft = Draft { ..draft, route: draft.route_to(@cursor) }
}

// Taking back the first waypoint ends the drawing.
pub fn App.take_back_waypoint(edit self) {
  edit draft = @draft else return
  if draft.route.size > 1 { draft.route.pop() } else { @draft = none }
}

// The draft stays until the question is answered, so canceling goes back to drawing.
pub fn App.finish_drawing(edit self) {
  draft = @draft else return
  route = draft.route_to(@cursor)
  match draft.tool {
    :neighborhood => (@neighborhood, @draft) = (Area.between(route[0], @cursor), none)
    :barrier(kind) => @ask(:new_barrier(kind, route))
    :culvert => {
      [from, to] = route else {
        @message = "Move to the culvert's other end first"
        return
      }

      // A pipe that lies on the ground fills when the water gets to its higher mouth.
      ground = @survey().map.ground
      invert = Height.of(max(ground.at(from), ground.at(to)))
      @ask(:new_culvert(from, to), invert.map(height => answers.write_heights([height])))
    }
  }
}

fn App.add_barrier(edit self, kind: barrier.Kind, route: [Cell], answer: Str) {
  claim survey.no_level_is_lower((old self).survey(), @survey())

  // It adds the barrier that was drawn, with the heights that were typed, and keeps the others.
  spec was = (old self).survey().sketch.barriers
  claim if succeeds {
    now = @survey().sketch.barriers
    now.size == was.size + 1
      and now[..was.size] == was
      and now[was.size].kind == kind
      and now[was.size].route() == route
      and now[was.size].point_cells() == route
      and now[was.size].crests() == answers.read_heights(answer, route.size)
  }

  crests = answers.read_heights(answer, route.size)
  wall = Barrier.new(kind, route, crests, @survey().map.ground.outline())
  @history.change((edit drawn) => drawn.barriers.push(wall))
  proof survey.raising_lowers_no_level((old self).survey(), @survey())
  @draft = none

  // A forecaster who gave the height above the ground would often see this.
  if not wall.rises_above(@survey().map.ground) {
    @message = "That crest is nowhere above the ground. Heights are from the map's datum"
  }
}

fn App.add_culvert(edit self, from: Cell, to: Cell, answer: Str) {
  pipe = Culvert { from, to, invert: answers.read_heights(answer, 1)[0] }
  @history.change((edit drawn) => drawn.culverts.push(pipe))
  @draft = none
}

// Returns the feature in the cursor's tile, or else tells the user that there's none.
fn App.pick(edit self, tile: Area) -> Feature? {
  feature = @survey().sketch.value.feature_in(tile)
  if feature is none { @message = "Nothing is drawn under the cursor" }
  feature
}

fn App.pick_with_heights(edit self, tile: Area) -> Feature? {
  feature = try @pick(tile)
  if feature is not :sea(_) { return feature }
  @message = "A sea mark has no height"
  none
}

pub fn App.erase(edit self, tile: Area) {
  feature = @pick(tile) else return
  @message = "Erased {@survey().sketch.value.name(feature)}"
  @history.change((edit drawn) => drawn.remove(feature))
}

// Moves all of a crest, or a culvert's invert, up or down by this amount.
pub fn App.shift_heights(edit self, tile: Area, amount: Meters) {
  claim if amount >= 0 { survey.no_level_is_lower((old self).survey(), @survey()) }

  // Each of the feature's heights moves by the amount, unless one of them would be out of range.
  claim if (old self).survey().sketch.value.feature_in(tile) is some(feature) {
    was = (old self).survey().sketch.value.heights_of(feature)
    now = @survey().sketch.value.heights_of(feature)
    if every height in was { Height.of(height + amount) is not none } {
      now.size == was.size and every i, height in was { now[i] == height + amount }
    } else {
      identical(@history, old @history)
    }
  }

  feature = @pick_with_heights(tile) else return
  before = @survey().sketch.value.heights_of(feature)
  after = before.filter_map(height => Height.of(height + amount))
  if after.size < before.size {
    @message = "That height would be out of range"
    return
  }

  @history.change((edit drawn) => drawn.set_heights(feature, after))
  proof if amount >= 0 {
    survey.raising_lowers_no_level((old self).survey(), @survey())
  }
}

pub fn App.ask_for_heights(edit self, tile: Area) {
  feature = @pick_with_heights(tile) else return
  @ask(:heights(feature), answers.write_heights(@survey().sketch.value.heights_of(feature)))
}

fn App.change_heights(edit self, feature: Feature, answer: Str) {
  spec was = (old self).survey().sketch.value.heights_of(feature)
  claim if every i, height in was { height <= @survey().sketch.value.heights_of(feature)[i] } {
    survey.no_level_is_lower((old self).survey(), @survey())
  }

  claim if succeeds {
    @survey().sketch.value.heights_of(feature) == answers.read_heights(answer, was.size)
  }

  values = answers.read_heights(answer, @survey().sketch.value.heights_of(feature).size)
  @history.change((edit drawn) => drawn.set_heights(feature, values))
  proof if every i, height in was { height <= values[i] } {
    survey.raising_lowers_no_level((old self).survey(), @survey())
  }
}

// Unlike the other editing keys, this goes by the cursor's own cell, and not by its tile.
pub fn App.ask_to_raise_point(edit self) {
  if @survey().sketch.value.highest_barrier_in(Area.of(@cursor)) is some(index) {
    @ask(:raise_point(index, @cursor))
  } else {
    @message = "There's no barrier on cell {@cursor.column} {@cursor.row}"
  }
}

fn App.raise_point(edit self, index: Size, cell: Cell, answer: Str) {
  claim survey.no_level_is_lower((old self).survey(), @survey())
  claim if fails { identical(@history, old @history) }

  // The crest there was lower, and is now the height that was typed. Nothing else changes beyond
  // the points on either side.
  spec was = (old self).survey().sketch.value
  claim if succeeds {
    (now, typed) = (@survey().sketch.value, answers.read_heights(answer, 1)[0])
    raised = now.barriers[index]
    was.barriers[index].crest_in(cell) < typed
      and raised.is_set_in(was.barriers[index], cell, typed, raised.cells.size)
      and now.sea == was.sea
      and now.culverts == was.culverts
      and now.barriers.size == was.barriers.size
      and every i, other in was.barriers { i == index or now.barriers[i] == other }
  }

  // It's one step to undo.
  claim if succeeds and was.barriers[index].cells.has(cell) {
    @history.position() == (old @history).position() + 1
      and @history.versions()[@history.position() - 1] == (old self).survey().sketch
  }

  height = answers.read_heights(answer, 1)[0]
  wall = @survey().sketch.barriers[index]
  crest = wall.crest_in(cell)
  if height <= crest {
    fail Refusal {
      reason: "The crest here is already {heights.text(crest)}. Type a greater height",
    }
  }

  var raised = copy @history
  raised.change((edit drawn) => drawn.barriers[index].set_crest_in(cell, height))

  // On a slope, a new point that's lower than the cell beside it can pull that cell down.
  if survey.first_lower_level(@survey(), raised.survey.value) is some(place) {
    fail Refusal {
      reason: "That slope would lower the flooding level at {place.column} {place.row}. Type a greater height",
    }
  }

  if raised.survey.sketch.barriers[index].first_lowered_cell(wall) is some(place) {
    @message = "The new slope lowers the crest at {place.column} {place.row}"
  }

  @history = raised
}

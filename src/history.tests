import ./helpers { Column, cell, survey_of }

type Action = mark_sea(Column) | undo | redo

test "undo and redo move along a plain list of versions" (actions: List<Action>) {
  var history = History.new(survey_of(["-1 0 0 0 0 0"]))
  var versions: List<Sketch> = [history.survey.sketch.value], position = 0
  for action in actions {
    match action {
      :mark_sea(column) => {
        mark = cell(column, 0)
        history.change((edit drawn) => _ = drawn.sea.push_unique(mark))
        if not versions[position].sea.has(mark) {
          versions.truncate(position + 1)
          versions.push(Sketch { sea: versions[position].sea + [mark] })
          position += 1
        }
      }
      :undo => {
        expect history.undo() == (position > 0)
        position = max(position - 1, 0)
      }
      :redo => {
        expect history.redo() == (position < versions.size - 1)
        position = min(position + 1, versions.size - 1)
      }
    }

    expect history.survey.sketch.value == versions[position]
    expect history.survey.flood.terrain.sea == versions[position].sea
  }
}

// The sketch as it is now, with its earlier versions for undo.
import ./sketch { Sketch }
import ./survey { Survey }

pub type History {
  pub readonly survey: Frozen<Survey>,
  undone: List<Frozen<Sketch>> = [],
  earlier: List<Frozen<Sketch>> = [],
}

pub fn History.new(take first: Survey) -> History { History { survey: Frozen.of(first) } }

// Every edit comes through here. One that changes nothing isn't a step to undo.
pub fn History.change(edit self, apply: fn(edit Sketch)) {
  var drawn = copy @survey.sketch.value
  apply(edit drawn)
  if drawn == @survey.sketch.value { return }

  @earlier.push(@survey.sketch)
  @undone.clear()
  @show(Frozen.of(drawn))
}

// Returns false if there's nothing to undo.
pub fn History.undo(edit self) -> Bool {
  drawn = @earlier.pop() else return false
  @undone.push(@survey.sketch)
  @show(drawn)
  true
}

pub fn History.redo(edit self) -> Bool {
  drawn = @undone.pop() else return false
  @earlier.push(@survey.sketch)
  @show(drawn)
  true
}

fn History.show(edit self, take drawn: Frozen<Sketch>) {
  @survey = Frozen.of(Survey.new(@survey.map, drawn))
}

// The sketch as it is now, with its earlier versions for undo.
import ./sketch { Sketch }
import ./survey { Survey }

pub type History {
  pub readonly survey: Frozen<Survey>,
  undone: List<Frozen<Sketch>> = [],
  earlier: List<Frozen<Sketch>> = [],
}
  claim every method { identical(@survey.map, (old self).survey.map) }

// Every version that undo and redo can reach, oldest first. The one that's shown is at `position`.
pub spec fn History.versions(self) -> [Frozen<Sketch>] {
  @earlier + [@survey.sketch] + @undone.reversed()
}

pub spec fn History.position(self) -> Int { @earlier.size }

pub fn History.new(take first: Survey) -> History {
  claim result.versions() == [first.sketch]

  History { survey: Frozen.of(first) }
}

// Every edit comes through here. One that changes nothing isn't a step to undo.
pub fn History.change(edit self, apply: fn(edit Sketch)) {
  claim if @survey.sketch == old @survey.sketch {
    identical(self, old self)
  } else {
    @versions() == (old self).versions()[..=(old self).position()] + [@survey.sketch]
      and @position() == (old self).position() + 1
  }

  var drawn = copy @survey.sketch.value
  apply(edit drawn)
  if drawn == @survey.sketch.value { return }

  @earlier.push(@survey.sketch)
  @undone.clear()
  @show(Frozen.of(drawn))
}

// Returns false if there's nothing to undo.
pub fn History.undo(edit self) -> Bool {
  claim result == ((old self).position() > 0)
  claim @versions() == (old self).versions()
  claim @position() == (old self).position() - if result { 1 } else { 0 }

  drawn = @earlier.pop() else return false
  @undone.push(@survey.sketch)
  @show(drawn)
  true
}

pub fn History.redo(edit self) -> Bool {
  claim result == ((old self).position() < @versions().size - 1)
  claim @versions() == (old self).versions()
  claim @position() == (old self).position() + if result { 1 } else { 0 }

  drawn = @undone.pop() else return false
  @earlier.push(@survey.sketch)
  @show(drawn)
  true
}

fn History.show(edit self, take drawn: Frozen<Sketch>) {
  @survey = Frozen.of(Survey.new(@survey.map, drawn))
}

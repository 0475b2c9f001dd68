// The screen's layout, and what each key does.
import extra/term_ui as ui
import extra/tui { Editor, Event, Key, Style }
import ./app { App, Prompt, Question, Tool }
import ./dialogs
import ./grid { Area }
import ./heights
import ./map_view
import ./side_panel
import ./viewport { Viewport }

// The rows below the map.
const footer_rows = 2

// How many tiles a move with Shift covers.
const stride = 8

const arrows: [(Key, Int, Int); 4] = [(:left, -1, 0), (:right, 1, 0), (:up, 0, -1), (:down, 0, 1)]

// This runs several times for each key, so it changes the state only inside a handler. The leaks
// are the exception, since they follow from the rest of it.
pub fn show(edit state: App) {
  state.follow_leaks()
  ui.intercept_keys(_ => {
    state.message.clear()
    false
  })

  ui.with_size((columns, rows) => {
    ground = state.survey().map.ground
    room = (max(columns - side_panel.width, 0), max(rows - footer_rows, 0))
    view = Viewport.new((ground.columns, ground.rows), room, state.zoom, state.cursor)
    traced = state.trace()
    ui.row(height: :fill, () => {
      ui.canvas((edit frame) => map_view.paint(edit frame, state, view, traced))
      side_panel.show(state, view, traced)
    })

    status_line(state)
    if state.prompt is some(prompt) { return prompt_line(edit state, prompt.question) }

    if state.draft?.tool is some(tool) {
      drawing_keys(edit state, tool)
    } else {
      editing_keys(edit state, view.tile_around(state.cursor))
    }

    looking_keys(edit state, view)
    ui.key_help()
  })

  dialogs.show(edit state)
}

fn status_line(state: App) {
  ui.label(status(state), style: Style { color: :yellow, bold: true })
}

fn status(state: App) -> Text {
  if not state.message.is_empty() { return state.message }
  if state.save_failure is some(reason) {
    if state.export.failure is none { return "Not saved: {reason}" }
    return "Not saved: {reason}. The export failed too"
  }

  if state.export.failure is some(reason) { return "The export failed: {reason}" }
  if state.prompt is some(prompt) {
    replacing = if prompt.offer is none { "" } else { "typing replaces it, " }
    return "Enter accepts, {replacing}and Esc cancels"
  }

  if state.draft is some(draft) { return instructions(draft.tool) }
  if state.survey().sea_problem() is some(problem) {
    return match problem {
      :unmarked => "Move to open water and press s to mark it as the sea"
      :covered(name) => "A barrier covers {name}, so flooding is hidden. Move the mark"
    }
  }

  if state.survey().blocked_culvert() is some(name) { return "A barrier covers a mouth of {name}" }
  if state.survey().dry_sea_mark(state.sea_level) is some((name, ground)) {
    return "Flooding may be hidden: {name} is at {heights.text(ground)}, above the sea"
  }

  ""
}

fn instructions(tool: Tool) -> Text {
  match tool {
    :barrier(kind) => "Move along the {kind.name}"
    :culvert => "Move to the culvert's other end"
    :neighborhood => "Move to the neighborhood's opposite corner"
  }
}

fn prompt_line(edit state: App, question: Question) {
  ui.intercept_keys(event => {
    if edit state.prompt is some(prompt) { settle_offer(edit prompt, event) }
    false
  })

  ui.row(() => {
    ui.label("{wording(state, question)} ", style: Style { bold: true })
    edit prompt = state.prompt else return
    ui.label(prompt.offer else "", style: ui.theme().selection)
    if ui.text_input("answer", edit prompt.answer) { state.submit_answer() }
  })

  if ui.is_pressed(:escape) { state.prompt = none }
}

// Typing drops the offer. Enter, an arrow or another key that edits a line takes it. Either way,
// the event then goes on to the field.
fn settle_offer(edit prompt: Prompt, event: Event) {
  if event is :key(:char(_), :plain | :shift) | :paste(_) {
    prompt.offer = none
  } else if event is :key(:enter | :left | :right | :up | :down, _) or edits_a_line(event) {
    prompt.take_offer()
  }
}

// The library has no list of the keys that its fields take. So this tries the event on an empty
// editor, and asks only whether it was handled.
fn edits_a_line(event: Event) -> Bool {
  var scratch = Editor.new([])
  scratch.handle_event(event)
}

fn wording(state: App, question: Question) -> Text {
  match question {
    :sea_level => "Sea level in meters:"
    :cell => "Go to column and row:"
    :new_barrier(_, [_]) => "Crest height in meters:"
    :new_barrier(_, route) => "Crest height in meters (one, or {route.size} in order):"
    :new_culvert(_, _) => "Height of the pipe's floor in meters:"
    :heights(feature) => "Height of {state.survey().sketch.value.name(feature)} in meters:"
    :raise_point(index, cell) => {
      drawn = state.survey().sketch.value
      crest = heights.text(drawn.barriers[index].crest_in(cell))
      "Raise {drawn.name(:barrier(index))} here from {crest} to:"
    }
  }
}

fn is_typed(key: Char, help: Str = "") -> Bool { ui.is_pressed(:char(key), help: help) }

// The keys that change only what's shown.
fn looking_keys(edit state: App, view: Viewport) {
  for (key, east, south) in arrows {
    if ui.is_pressed(key) {
      state.cursor = view.moved(state.cursor, east * view.scale, south * view.scale)
    }

    if ui.is_pressed(key, mods: :shift) {
      state.cursor =
        view.moved(state.cursor, east * view.scale * stride, south * view.scale * stride)
    }
  }

  if is_typed('z') { state.zoom = view.closer() }
  if is_typed('Z') { state.zoom = view.farther() }
  if is_typed('v') { state.layer = state.layer.next }
  if is_typed('g') { state.ask(:cell) }
  if is_typed('w') { state.ask(:sea_level) }
  if is_typed(']') { state.shift_sea(0.1) }
  if is_typed('[') { state.shift_sea(-0.1) }
  if is_typed('}') { state.shift_sea(1) }
  if is_typed('{') { state.shift_sea(-1) }
}

fn drawing_keys(edit state: App, tool: Tool) {
  if tool is :barrier(_) and is_typed(' ', "bend here") { state.add_bend() }
  if ui.is_pressed(:enter, help: "end here") { state.finish_drawing() }
  if ui.is_pressed(:backspace, help: "take back") { state.take_back_waypoint() }
  if ui.is_pressed(:escape, help: "cancel") { state.draft = none }
}

fn editing_keys(edit state: App, tile: Area) {
  if is_typed('l', "levee") { state.start_drawing(:barrier(:levee)) }
  if is_typed('r') { state.start_drawing(:barrier(:road)) }
  if is_typed('c', "culvert") { state.start_drawing(:culvert) }
  if is_typed('+') or is_typed('=') { state.shift_heights(tile, 0.1) }
  if is_typed('-') { state.shift_heights(tile, -0.1) }
  if is_typed('h') { state.ask_for_heights(tile) }
  if is_typed('p') { state.ask_to_raise_point() }
  if is_typed('x') { state.erase(tile) }
  if is_typed('s') { state.mark_sea() }
  if is_typed('n') { state.start_drawing(:neighborhood) }
  if ui.is_pressed(:enter, help: "trace") { state.neighborhood = Area.of(state.cursor) }
  if ui.is_pressed(:escape) { state.clear_trace() }
  if is_typed('o', "low spots") { state.list_low_spots() }
  if is_typed('k', "leaks") { state.list_leaks() }
  if is_typed('e', "export") { state.ask_for_export() }
  if is_typed('u') { state.undo() }
  if is_typed('U') { state.redo() }
  if is_typed('?', "help") { state.is_helping = true }
  if is_typed('q', "quit") { ui.quit() }
}

// What the screen shows, and what each key does.
import extra/term_ui as ui
import extra/tui { Style }
import ./app { App }
import ./lanes
import ./wording

const rows_per_page = 10

// This runs again after every key, so it changes the state only inside `if ui.is_pressed(…)`.
pub fn show(edit state: App) {
  title_bar(state)
  lanes.show(state)
  ui.label(
    if state.selected() is some(id) { wording.workload(state.plan.cluster.value, id) } else { " " }
  )

  cursor_keys(edit state)
  if ui.is_pressed(:char('d'), help: "drain") { state.toggle_drain() }
  if ui.is_pressed(:char('q'), help: "quit") { ui.quit() }
  ui.key_help()
}

fn title_bar(state: App) {
  marked = state.draining.size
  progress = if marked == 0 {
    "no machine is marked"
  } else {
    "{marked - state.unfinished().size} of {marked} drained"
  }

  style = Style { bold: true, reverse: true }
  ui.row(style: style, () => {
    ui.label(" Drain rehearsal", style: style, width: :fill)
    ui.label("{progress} ", style: style)
  })
}

fn cursor_keys(edit state: App) {
  if ui.is_pressed(:left) or ui.is_pressed(:char('h')) { state.move_cursor(-1, 0) }
  if ui.is_pressed(:right) or ui.is_pressed(:char('l')) { state.move_cursor(1, 0) }
  if ui.is_pressed(:up) or ui.is_pressed(:char('k')) { state.move_cursor(0, -1) }
  if ui.is_pressed(:down) or ui.is_pressed(:char('j')) { state.move_cursor(0, 1) }
  if ui.is_pressed(:home) { state.move_cursor(-state.lane_count(), 0) }
  if ui.is_pressed(:end) { state.move_cursor(state.lane_count(), 0) }
  if ui.is_pressed(:page_up) { state.move_cursor(0, -rows_per_page) }
  if ui.is_pressed(:page_down) { state.move_cursor(0, rows_per_page) }
}

// What the screen shows, and what each key does.
import io
import extra/term_ui as ui
import extra/tui { Run, Style }
import ./app { App }
import ./cluster { WorkloadId }
import ./keyboard
import ./lanes
import ./planner
import ./saving
import ./wording

const rows_per_page = 10
const title_bar_rows = 1
const visible_waves = 3

// The lanes get this many more rows than they need before the list of waves gets any. That's enough
// for the count of hidden lanes, a heading and three workloads.
const rows_before_waves = 4

const help_rows: List<(Text, Text)> = [
  ("arrows, hjkl", "move the cursor (Home, End, PgUp and PgDn go further)"),
  ("Space, Enter", "pick a workload up, or drop it"),
  ("Esc", "put it back, or stop replaying"),
  ("Tab", "find the next machine to empty, or a lane that fits"),
  ("a", "plan the moves that empty the marked machines"),
  ("x", "take back this workload's last move, and keep the rest"),
  ("u, U", "undo or redo a move, an x, or a whole press of a"),
  ("d", "mark a machine for draining, or take the mark away"),
  ("], [", "replay the waves, forward or backward"),
  ("w, q", "write the runbook, or quit"),
  ("", ""),
  ("*", "stops its old copy before it starts the new one"),
  ("@", "is pinned to its machine, and can't move"),
  ("+, -", "is arriving or leaving, and takes room on both lanes"),
  ("full", "the machine has too little memory or CPU"),
  ("clash", "another copy of the service would be too close"),
  ("needed", "the service can't spare a copy while this one stops"),
]

// This runs again after every key, so it changes the state only inside `if ui.is_pressed(…)`.
pub fn show(edit state: App, runbook_path: Path) {
  // No key reads anything but an ordinary file, since that could hang with her work unsaved.
  claim before io.read(path, _) {
    last io.stat(path) returned some(found) and found.kind is :file
  }

  ui.with_size((columns, rows) => main_screen(state, columns, rows))

  cursor_keys(edit state)
  match state.mode {
    :browsing => browsing_keys(edit state)
    :carrying(workload) => carrying_keys(edit state, workload)
    :replaying(wave) => replaying_keys(edit state, wave)
  }

  if ui.is_pressed(:char('w'), help: "write") { saving.write(edit state, runbook_path) }
  if ui.is_pressed(:char('q'), help: "quit") {
    saving.recheck(edit state, runbook_path)
    if state.has_unwritten_work() { state.dialog = :confirm_quit } else { ui.quit() }
  }

  if ui.is_pressed(:char('?'), help: "help") { state.dialog = :help }
  match state.dialog {
    none => {}
    some(:help) => help_dialog(edit state)
    some(:confirm_replace) => replace_dialog(edit state, runbook_path)
    some(:confirm_quit) => quit_dialog(edit state, runbook_path)
  }
}

// Rows go to the title bar, the status line and the lanes, then to the workload's rules and the
// keys, and last to the list of waves.
fn main_screen(state: App, columns: Size, rows: Size) {
  status_line = status(state)
  room = rows - title_bar_rows - lanes.wrapped_rows(status_line.text, columns)
  if room < lanes.least_rows or columns < lanes.least_columns {
    // The keys still work, so she may need to hear that a move was refused or a write failed.
    return ui.styled_text([Run { text: "The terminal is too small.\n" }, status_line])
  }

  layout = lanes.Layout.new(state, columns, room)
  spare = room - layout.needed_rows()
  rules = if state.selected() is some(id) {
    wording.workload(state.plan.cluster.value, id)
  } else {
    " "
  }

  rules_rows = min(lanes.wrapped_rows(rules, columns), spare)

  title_bar(state)
  ui.with_size((_, left) => lanes_and_waves(state, layout, left))
  ui.column(height: :fixed(rules_rows), () => ui.text(rules))
  ui.styled_text([status_line])
  ui.column(height: :at_most(spare - rules_rows), () => ui.key_help())
}

fn lanes_and_waves(state: App, layout: lanes.Layout, rows: Size) {
  listed = min(rows - layout.needed_rows() - rows_before_waves - lanes.borders, visible_waves)
  if listed <= 0 { return lanes.show(state, layout, rows) }

  lanes.show(state, layout, rows - listed - lanes.borders)
  wave_list(state, listed)
}

fn title_bar(state: App) {
  marked = state.draining.size
  progress = if marked == 0 {
    "no machine is marked"
  } else {
    "{marked - state.unfinished().size} of {marked} drained"
  }

  ui.row(style: Style { bold: true, reverse: true }, () => {
    ui.label(" Drain rehearsal", width: :fill)
    if state.has_unwritten_work() { ui.label("not written · ") }
    ui.label("{progress} ")
  })
}

// Lists the waves around the one that's being replayed, or else the one that the last move joined.
fn wave_list(state: App, room: Size) {
  plan = state.plan
  current = if state.mode is :replaying(wave) { wave } else { plan.moves.last()?.wave else 0 }
  (first, end) = lanes.window(plan.wave_count(), current, room)
  title = wording.plan_size(plan)
  ui.panel(title, height: :fixed(room + lanes.borders), border_style: ui.theme().muted, () => {
    for wave in first..end {
      moves = plan.moves_in(wave).map(move => wording.short_move(plan.cluster.value, move))
      style = Style { reverse: state.mode == :replaying(wave) }
      size = moves.size.with_noun("move", "moves")
      ui.label(" Wave {wave + 1} ({size}): {moves.join(", ")}", style: style)
    }
  })
}

fn status(state: App) -> Run {
  match state.notice {
    some(:done(text)) => Run { text, style: Style { color: :green } }
    some(:refused(text)) => Run { text, style: Style { color: :red, bold: true } }
    some(:warning(text)) => Run { text, style: Style { color: :yellow, bold: true } }
    none => match state.mode {
      :browsing => hint("The arrows choose a workload to carry to another lane.")
      :carrying(workload) => forecast(state, workload)
      :replaying(wave) =>
        hint("Wave {wave + 1} at its fullest, with all that arrives (+) and leaves (-).")
    }
  }
}

// Says what would happen if the workload were dropped where it is.
fn forecast(state: App, workload: WorkloadId) -> Run {
  if state.plan.final_placement()[workload] == state.lane { return hint("Carry it left or right.") }

  if state.plan.refusal(workload, state.lane) is some(breach) {
    reason = wording.breach(state.plan.cluster.value, breach)
    return Run { text: "That would leave {reason}.", style: Style { color: :red } }
  }

  wave = state.plan.wave_for(workload, state.lane)
  verb = if wave < state.plan.wave_count() { "join" } else { "begin" }
  warning = if state.draining.has(state.lane) {
    " It will have to move again, since this machine is marked."
  } else {
    ""
  }

  Run {
    text: "Safe: it would {verb} wave {wave + 1}.{warning}",
    style: Style { color: if warning.is_empty() { :green } else { :yellow } },
  }
}

fn hint(text: Str) -> Run { Run { text, style: ui.theme().muted } }

fn browsing_keys(edit state: App) {
  if ui.is_pressed(:char(' '), help: "lift") or ui.is_pressed(:enter) { state.pick_up() }
  if ui.is_pressed(:tab, help: "next") { state.find_unfinished() }
  if ui.is_pressed(:char('a'), help: "plan") { plan_rest(edit state) }
  if ui.is_pressed(:char('x')) { take_back(edit state) }
  if ui.is_pressed(:char('u'), help: "undo") { state.undo() }
  if ui.is_pressed(:char('U')) { state.redo() }
  if ui.is_pressed(:char('d'), help: "drain") { state.toggle_drain() }
  if ui.is_pressed(:char(']'), help: "replay") { state.replay(0) }
  if ui.is_pressed(:char('[')) { state.replay(state.plan.wave_count() - 1) }
}

fn plan_rest(edit state: App) {
  outcome = keyboard.compute_or_abandon(() => planner.drain(state.plan, state.draining))
    else return abandon(edit state)
  state.adopt(outcome)
}

// This adds every later move again, so it can take as long as planning them did.
fn take_back(edit state: App) {
  workload = state.selected() else return
  outcome = keyboard.compute_or_abandon(() => state.plan.without_last_move(workload))
    else return abandon(edit state)
  state.take_back(workload, outcome)
}

// Quitting drops any keys that were typed ahead. A `u` among them would undo her own work.
fn abandon(edit state: App) {
  state.has_abandoned_press = true
  ui.quit()
}

fn carrying_keys(edit state: App, workload: WorkloadId) {
  if ui.is_pressed(:char(' '), help: "drop") or ui.is_pressed(:enter) { state.drop(workload) }
  if ui.is_pressed(:tab, help: "find room") { state.find_room(workload) }
  if ui.is_pressed(:escape, help: "put back") { state.put_back(workload) }
}

fn replaying_keys(edit state: App, wave: Size) {
  if ui.is_pressed(:char('['), help: "earlier") { state.replay(wave - 1) }
  if ui.is_pressed(:char(']'), help: "later") { state.replay(wave + 1) }
  if ui.is_pressed(:tab, help: "next move") { state.find_next_move(wave) }
  if ui.is_pressed(:escape, help: "back") { state.stop_replaying() }
}

fn cursor_keys(edit state: App) {
  if ui.is_pressed(:left) or ui.is_pressed(:char('h')) { state.move_cursor(-1, 0) }
  if ui.is_pressed(:right) or ui.is_pressed(:char('l')) { state.move_cursor(1, 0) }
  if ui.is_pressed(:up) or ui.is_pressed(:char('k')) { state.move_cursor(0, -1) }
  if ui.is_pressed(:down) or ui.is_pressed(:char('j')) { state.move_cursor(0, 1) }
  if ui.is_pressed(:home) { state.move_cursor(-state.lane_count(), 0) }
  if ui.is_pressed(:end) { state.move_cursor(state.lane_count(), 0) }
  if ui.is_pressed(:page_up) { state.move_cursor(0, -rows_per_page) }
  if ui.is_pressed(:page_down) { state.move_cursor(0, rows_per_page) }
}

fn help_dialog(edit state: App) {
  ui.dialog("help", "Keys and signs", width: :fixed(72), () => {
    for (sign, meaning) in help_rows {
      ui.styled_text([
        Run { text: sign.pad_end(14), style: Style { bold: true } },
        Run { text: meaning },
      ])
    }

    if ui.is_pressed(:escape, help: "close")
        or ui.is_pressed(:char('?'))
        or ui.is_pressed(:char('q')) {
      state.dialog = none
    }
  })
}

fn replace_dialog(edit state: App, runbook_path: Path) {
  ui.dialog("replace", "Replace the runbook?", gap: 1, () => {
    problem = if state.last_written is none {
      "is already there"
    } else {
      "has changed since you wrote it"
    }

    ui.text("{runbook_path.display()} {problem}.")
    if ui.is_pressed(:char('y'), help: "replace it") {
      saving.replace_file(edit state, runbook_path)
    }

    if ui.is_pressed(:escape, help: "keep it") or ui.is_pressed(:char('n')) { state.dialog = none }
    ui.key_help()
  })
}

fn quit_dialog(edit state: App, runbook_path: Path) {
  ui.dialog("quit", "Quit without writing?", gap: 1, () => {
    ui.text(
      if state.kept is none {
        "The runbook may not have your work."
      } else {
        "Your latest changes aren't in the runbook."
      }
    )
    if ui.is_pressed(:char('y'), help: "quit") { ui.quit() }
    if ui.is_pressed(:char('w'), help: "write") { saving.write(edit state, runbook_path) }
    if ui.is_pressed(:escape, help: "stay") or ui.is_pressed(:char('n')) { state.dialog = none }
    ui.key_help()
  })
}

// The key `x`.
import system { FakeDisk }
import extra/term_ui as ui
import ./app { App }
import ./keyboard
import ./samples
import ./screens {
  cursor, draw, escape, home, listed_moves, open_example, planned_example, press, screen_after,
  screen_of, shown_status, state_after,
}

with Fs, Disk, FileInfo = FakeDisk.new(), keyboard.Keyboard = samples.Undisturbed {}

// Puts the cursor on a workload, types these keys, and returns the screen.
fn press_on(edit state: App, name: Str, keys: Str) -> Text {
  id = state.plan.cluster.workloads.find_where(workload => workload.name == name)
    else panic("there's no such workload")
  lane = state.plan.final_placement()[id]
  row = state.scene().workloads_on(lane).find(id) else panic("it isn't there")
  screen_of(edit state, "{home}{"l".repeat(lane)}kkkkkk{"j".repeat(row)}{keys}")
}

// Returns the example once each of these workloads has been carried to its machine.
fn example_after(moves: [(Str, Str)]) -> App {
  var state = open_example()
  for (name, to) in moves {
    lane = state.plan.cluster.machines.find_where(machine => machine.name == to)
      else panic("there's no such machine")
    expect press_on(edit state, name, " {home}{"l".repeat(lane)} ").contains("Moved {name}")
  }

  state
}

test "x takes back one move, and leaves the runbook that the others would have made" {
  var state = example_after([("web-1", "fir"), ("queue-1", "oak"), ("db-2", "elm")])
  screen = press_on(edit state, "web-1", "x")
  expect screen.lines().has("Took back web-1 from ash to fir.")
  expect screen.contains("2 moves in 1 wave") and cursor(state) == "web-1 in ash"

  press(edit state, "w")
  written = Fs.files.swap_remove("runbook.txt")
  var others = example_after([("queue-1", "oak"), ("db-2", "elm")])
  press(edit others, "w")
  expect written == Fs.files["runbook.txt"]
}

test "a move that only waited for the one taken back comes earlier, until that's restored" {
  var state = example_after([("queue-1", "oak"), ("queue-2", "fir")])
  expect press_on(edit state, "queue-1", "x").contains("1 move in 1 wave")
  expect listed_moves(state) == ["queue-2 from cedar to fir (1)"]
  expect screen_of(edit state, "lu").lines().has("Restored queue-1 from ash to oak.")
  expect listed_moves(state) == ["queue-1 from ash to oak (1)", "queue-2 from cedar to fir (2)"]
  expect cursor(state) == "queue-1 in oak"

  press(edit state, "u")
  expect listed_moves(state) == ["queue-1 from ash to oak (1)"]
  expect screen_of(edit state, "UU").lines().has("Took back queue-1 from ash to oak.")
  expect listed_moves(state) == ["queue-2 from cedar to fir (1)"]
    and cursor(state) == "queue-1 in ash"
}

test "x takes back a workload's moves one at a time, and then says that there's none" {
  var state = example_after([("web-1", "fir"), ("web-1", "elm")])
  expect screen_of(edit state, "x").lines().has("Took back web-1 from fir to elm.")
  expect cursor(state) == "web-1 in fir"
  expect screen_of(edit state, "x").contains("0 moves in 0 waves")
    and cursor(state) == "web-1 in ash"
  expect screen_of(edit state, "x").lines().has("web-1 has no move to take back.")
  expect screen_of(edit state, "u").contains("1 move in 1 wave") and cursor(state) == "web-1 in fir"
}

test "x takes one move out of a press of a, which is still undone whole" {
  var state = state_after("a")
  expect press_on(edit state, "queue-1", "xw").contains("8 moves in 3 waves")
  eight = listed_moves(state)
  expect eight[..7] == planned_example[..7] and eight[7] == "queue-2 from cedar to fir (1)"
  expect Fs.files["runbook.txt"].contains("ash: NOT EMPTIED, and still has queue-1\n")
  expect Fs.files["runbook.txt"].contains("cedar: empty after wave 3")

  press(edit state, "u")
  expect listed_moves(state) == planned_example
  expect screen_of(edit state, "u").lines().has("Undid 9 moves.")
  press(edit state, "UU")
  expect listed_moves(state) == eight
}

test "a plans again what x took back" {
  var state = state_after("a")
  expect press_on(edit state, "queue-1", "xa").lines().has("Planned 1 move.")
  planned = listed_moves(state)
  expect planned.last() == "queue-1 from ash to oak (2)"
  for (key, size) in [("u", 8), ("u", 9), ("u", 0), ("U", 9), ("U", 8), ("U", 9)] {
    press(edit state, key)
    expect state.plan.moves.size == size
  }

  expect listed_moves(state) == planned
}

test "only an x that takes a move back leaves nothing to redo" {
  var state = example_after([("web-1", "fir"), ("queue-1", "oak")])
  press(edit state, "u")
  expect press_on(edit state, "db-1", "xU").contains("Redid queue-1 from ash to oak")
  press(edit state, "u")
  expect press_on(edit state, "web-1", "xU").lines().has("There's nothing to redo.")

  // Undoing the x doesn't bring back what could be redone before it.
  expect screen_of(edit state, "uuUUU").lines().has("There's nothing to redo.")
  expect state.plan.moves.is_empty()
}

test "q asks about a move that was taken back, unless it has been restored" {
  var state = open_example(), session = ui.Session.new((80, 24))
  press(edit state, "aw")
  expect press_on(edit state, "queue-2", "x").contains("not written")
  is_restored = each(false, true)
  frame = draw(edit session, edit state, if is_restored { "uq" } else { "q" })
  expect frame.text().contains("Quit without writing?") == not is_restored
  expect session.has_quit() == is_restored
}

test "x does nothing with a workload in hand, during a replay, in an empty lane or in a dialog" {
  keys = each("a ", "a l", "a]", "a{home}", "a{home}U", "a?", "aq")
  expect screen_after("{keys}x") == screen_after(keys)
  expect screen_after("{keys}x{escape}").contains("9 moves in 3 waves")
}

test "x is refused if a later move needs the room, and that changes nothing" {
  var state = state_after("axuw")
  expect not press_on(edit state, "web-2", "x").contains("not written")
  expect shown_status(state)
    == "Refused: without web-2's move, moving db-1 from ash to birch would leave birch over "
      + "capacity by 1Gi of memory."
  expect listed_moves(state) == planned_example and cursor(state) == "web-2 in elm"
  expect screen_of(edit state, "U").contains("Took back queue-2")

  // It can go once the moves that depend on it have.
  _ = press_on(edit state, "db-1", "x")
  _ = press_on(edit state, "web-2", "x")
  expect shown_status(state).ends_with("would leave web-3 and web-2 on one machine.")
  _ = press_on(edit state, "web-3", "x")
  expect press_on(edit state, "web-2", "x").contains("Took back web-2 from birch to elm.")
}

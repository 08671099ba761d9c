// The key `a`.
import system { FakeDisk }
import ./keyboard
import ./samples
import ./screens {
  cache_to_fir, cursor, home, listed_moves, open_cluster, open_example, open_snapshot,
  planned_example, press, screen_after, screen_of, state_after, three_moves,
}

with Fs, Disk, FileInfo = FakeDisk.new(), keyboard.Keyboard = samples.Undisturbed {}

test "a drains the example, with the same runbook as if its moves were made by hand" {
  var state = open_example()
  screen = screen_of(edit state, "a")
  expect screen.lines().has("Planned 9 moves, 3 of them to make room.")
  expect listed_moves(state) == planned_example
  for text in ["›queue-2", "Wave 1 (5 moves):", "Wave 3 (1 move):"] { expect screen.contains(text) }

  press(edit state, "w")
  written = Fs.files.swap_remove("runbook.txt")
  var by_hand = open_example()
  for move in state.plan.moves {
    row = by_hand.scene().workloads_on(move.from).find(move.workload) else panic("it isn't there")
    select = "{home}{"l".repeat(move.from)}kkkkk{"j".repeat(row)}"
    press(edit by_hand, "{select} {home}{"l".repeat(move.to)} ")
  }

  press(edit by_hand, "w")
  expect written == Fs.files["runbook.txt"]
}

test "a goes on from her moves, and is undone and redone whole" {
  var state = open_example()
  expect screen_of(edit state, "{cache_to_fir}a")
    .lines()
    .has("Planned 7 moves, 1 of them to make room.")
  planned = listed_moves(state)
  expect planned == [
    "cache-1 from birch to fir (1)",
    "db-1 from ash to birch (2)",
    "db-2 from cedar to elm (1)",
    "web-1 from ash to fir (1)",
    "cache-2 from elm to oak (1)",
    "web-3 from cedar to elm (2)",
    "queue-1 from ash to oak (1)",
    "queue-2 from cedar to fir (2)",
  ]

  expect screen_of(edit state, "a").lines().has("No marked machine has anything left on it.")
  undone = screen_of(edit state, "u")
  expect undone.contains("1 move in 1 wave") and undone.lines().has("Undid 7 moves.")
  expect undone.contains("›db-1")
  expect screen_of(edit state, "u").contains("0 moves in 0 waves")
  redone = screen_of(edit state, "UU")
  expect redone.contains("8 moves in 2 waves") and redone.lines().has("Redid 7 moves.")
  expect redone.contains("›queue-2") and listed_moves(state) == planned
}

test "a press is redone as it was, even onto a machine that has been marked since" {
  var state = state_after("au")
  expect cursor(state) == "web-2 in birch"
  screen = screen_of(edit state, "dU")
  expect screen.lines().has("Redid 9 moves.") and screen.lines()[0].contains("2 of 3 drained")
  expect screen.contains("Wave 2 (3 moves): db-1 → birch, web-3 → birch,")
}

test "room is made by a workload that starts first, even if another is smaller" {
  rule = (`"required": 4, "handover": "start_first"`, `"required": 3, "handover": "stop_first"`)
  var state = open_snapshot(samples.edited_example([rule]))
  expect screen_of(edit state, "a").lines().has("Planned 8 moves, 2 of them to make room.")
  expect listed_moves(state)[..2] == ["cache-1 from birch to oak (1)", "db-1 from ash to birch (2)"]
  expect not listed_moves(state).any(move => move.starts_with("web-2"))
}

test "a says that a workload is needed if its service can't spare it" {
  source = samples.edited_example([(`"queue", "required": 1`, `"queue", "required": 3`)])
  var state = open_snapshot(source)
  screen = screen_of(edit state, "a")
  expect screen.lines()
    .has("Planned 7 moves, 3 of them to make room. 2 stuck, first queue-1: needed.")
  expect screen.contains("queue-1* stops first · queue needs 3, has 2")
  expect listed_moves(state) == planned_example[..7]
}

test "a says that a workload clashes if every unmarked machine is too close to another copy" {
  var state = open_example()
  expect screen_of(edit state, "lda")
    .lines()
    .has("Planned 8 moves, 1 of them to make room. 2 stuck, first db-1: clash.")
  expect listed_moves(state) == [
    "db-2 from cedar to elm (1)",
    "api-1 from birch to oak (1)",
    "cache-1 from birch to fir (1)",
    "web-1 from ash to fir (1)",
    "cache-2 from elm to oak (1)",
    "web-2 from birch to elm (2)",
    "queue-1 from ash to fir (1)",
    "queue-2 from cedar to elm (2)",
  ]
  expect state.unfinished() == Set.of([0, 2])
}

test "a does nothing with a workload in hand, or during a replay" {
  keys = each(" ", " l", "{three_moves}]")
  expect screen_after("{keys}a") == screen_after(keys)
    and listed_moves(state_after("{keys}a")) == listed_moves(state_after(keys))
}

test "a press of one move is counted too" {
  var state = open_cluster(samples.one_service([0]), marked: [0])
  expect screen_of(edit state, "a").lines().has("Planned 1 move.")
  expect screen_of(edit state, "u").lines().has("Undid 1 move.")
  expect screen_of(edit state, "U").lines().has("Redid 1 move.")
}

test "only a press that moves something changes the work, or leaves nothing to redo" {
  expect listed_moves(state_after("au{home}dlldaU")) == listed_moves(state_after("a"))
  expect screen_after("{cache_to_fir}uaU").contains("There's nothing to redo.")
  expect screen_after("aq").contains("Quit without writing?")
  expect not screen_after("awaq").contains("Quit without writing?")
}

test "her moves are undone and redone singly, where a press used to be" {
  expect listed_moves(state_after("au{home}kkk{three_moves}uuuU"))
    == ["queue-1 from ash to birch (1)"]
}

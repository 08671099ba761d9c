// Rehearsing with pinned workloads.
import system { FakeDisk }
import ./keyboard
import ./samples
import ./screens {
  lane_rows, listed_moves, open_cluster, open_snapshot, press, screen_of, unspaced,
}

with Fs, Disk, FileInfo = FakeDisk.new(), keyboard.Keyboard = samples.Undisturbed {}

test "a pinned workload can't be picked up, and its row and its rules say so" {
  var state = open_snapshot(samples.pinned_example(["web-1", "web-2"]))
  screen = screen_of(edit state, each("j ", "j\r"))
  expect screen.contains("web-1 is pinned.") and state.mode is :browsing
  expect screen.contains("web-1 starts first · pinned · web needs 4 of 4 running")
  expect lane_rows(screen, 0).has(unspaced("›web-1 @ 2Gi 1")) and screen.count("@") == 2
  expect not screen_of(edit state, "j").contains("pinned")
  expect unspaced(screen_of(edit state, "?")).contains(unspaced("@ is pinned"))
}

test "a pinned workload still takes room, keeps others away and adds to its service's strength" {
  var state = open_snapshot(samples.pinned_example(["web-2", "queue-2"]))
  (keys, outcome) = each(
    (" l ", "birch over capacity by 1Gi of memory"),
    ("j l ", "web-1 and web-2 on one machine"),
    ("jj l ", "Moved queue-1"),
  )
  expect screen_of(edit state, keys).contains(outcome)
}

test "a long name doesn't hide the sign of a pin" {
  var cluster = samples.one_service([0])
  cluster.workloads[0].name = "w".repeat(60)
  cluster.workloads[0].is_pinned = true
  var state = open_cluster(cluster)
  expect lane_rows(screen_of(edit state, "", (each(20, 80), 24)), 0).join("").contains("@")
}

test "a leaves a pinned workload where it is" {
  var state = open_snapshot(samples.pinned_example(["web-1", "web-2"]))
  expect screen_of(edit state, "j a")
    .lines()
    .has("Planned 6 moves, 1 of them to make room. 1 stuck, first web-1: pinned.")
  expect listed_moves(state) == [
    "cache-1 from birch to oak (1)",
    "db-1 from ash to birch (2)",
    "db-2 from cedar to elm (1)",
    "web-3 from cedar to fir (1)",
    "queue-1 from ash to oak (1)",
    "queue-2 from cedar to fir (2)",
  ]

  press(edit state, "w")
  expect Fs.files["runbook.txt"].contains("ash: NOT EMPTIED, and still has web-1\n")
  expect Fs.files["runbook.txt"].contains("cedar: empty after wave 2")
}

test "a pinned workload doesn't make room, and a press that moves nothing isn't one to undo" {
  var state = open_snapshot(samples.pinned_example(["web-2", "api-1", "cache-1"]))
  screen = screen_of(edit state, "a")
  expect screen.lines().has("Planned 6 moves, 1 of them to make room. 1 stuck, first db-1: full.")
  expect screen.contains("›db-1")
  expect listed_moves(state) == [
    "db-2 from cedar to elm (1)",
    "web-1 from ash to fir (1)",
    "cache-2 from elm to oak (1)",
    "web-3 from cedar to elm (2)",
    "queue-1 from ash to birch (1)",
    "queue-2 from cedar to oak (2)",
  ]

  again = screen_of(edit state, "la")
  expect again.lines().has("1 stuck, first db-1: full.") and again.contains("›db-1")
  expect screen_of(edit state, "u").contains("0 moves in 0 waves")
}

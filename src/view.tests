import random
import system { FakeDisk }
import ./cluster { Amounts }
import ./samples
import ./screens {
  cache_to_fir, cursor, draw, end, escape, home, lane_rows, listed_moves, open_cluster,
  open_example, open_snapshot, page_down, planned_example, press, screen_after, screen_of,
  state_after, three_moves, unspaced,
}

with Fs, Disk, FileInfo = FakeDisk.new(), keyboard.Keyboard = samples.Undisturbed {}

test "a lane shows its machine's free room and its workloads" {
  screen = screen_after("")
  for text in [
    "ash · east", "DRAIN: 3 left", "4.5Gi free", "3.5 free", "›db-1*", "0 of 2 drained",
  ] {
    expect screen.contains(text)
  }
}

test "the rules for the workload under the cursor are spelled out" {
  expect screen_after("").contains("db-1* stops first · db needs 2 of 3 running · one per zone")
  expect screen_after("lj").contains("api-1 starts first · api needs 3 of 3 running")
}

test "the lanes scroll to follow the cursor, which stops at the edges" {
  expect screen_after("hk").contains("3 more ›") and screen_after("hk").contains("›db-1")
  expect screen_after("{end}ljjjj").contains("‹ 3 more")
  expect screen_after("{end}ljjjj").contains("›batch-1")
  expect screen_after("{end}{home}") == screen_after("")
}

test "a long lane scrolls too" {
  var cluster =
    samples.one_service(List.filled(40, 0), needs: Amounts { memory_mib: 0, cpu_millis: 0 })
  var state = open_cluster(cluster)
  screen = screen_of(edit state, page_down.repeat(4))
  expect screen.contains("›w39") and screen.contains("-40/40") and not screen.contains("w0")
}

test "d marks a machine, or takes its mark away" {
  expect screen_after("ld").contains("0 of 3 drained")
  expect screen_after("dlld").contains("no machine is marked")
}

test "a carried workload is on both lanes, and each lane says whether it fits" {
  screen = screen_after(" l")
  for text in ["-db-1*", "+db-1*", "1Gi OVER", " full ", " clash "] { expect screen.contains(text) }
  expect screen.contains("That would leave birch over capacity by 1Gi of memory.")
  expect screen_after("jj l").contains("Safe: it would begin wave 1.")
  expect screen_after("lj h").contains("It will have to move again")
}

test "Space or Enter picks a workload up and drops it" {
  expect listed_moves(state_after(each("jj l ", "jj\rl\r"))) == ["queue-1 from ash to birch (1)"]
  expect screen_after("jj l ").contains("Moved queue-1 from ash to birch, in wave 1.")
  expect screen_after("jj l ").contains("›queue-1")
}

test "a refused workload stays in hand" {
  expect listed_moves(state_after("j l ")).is_empty()
  expect screen_after("j l ").contains("Refused: that would leave web-1 and web-2 on one machine.")
  expect listed_moves(state_after("j l ll ")) == ["web-1 from ash to elm (1)"]
}

test "Esc, or a drop where it came from, puts a workload back" {
  expect screen_after(each("jj l{escape}", "jj lh ")) == screen_after("jj")
}

test "Tab finds a lane that fits, or says that there's none" {
  expect listed_moves(state_after("j \t ")) == ["web-1 from ash to elm (1)"]
  expect screen_after(" \t").contains("No unmarked machine can take db-1 as things stand.")
}

test "with nothing in hand, Tab finds a machine that has to be emptied" {
  expect screen_after("\t").contains("›db-2") and screen_after("\t\t").contains("›db-1")
  expect screen_after("dlld\t").contains("No marked machine has anything left on it.")
}

test "moves can be undone and redone, until another is made" {
  two_moves = "jj l hkkkj \t "
  expect listed_moves(state_after("{two_moves}u")) == ["queue-1 from ash to birch (1)"]
  expect listed_moves(state_after("{two_moves}uuUU")) == listed_moves(state_after(two_moves))
    and listed_moves(state_after(two_moves)).size == 2
  expect screen_after("{two_moves}uuu").contains("There's nothing to undo.")
  expect screen_after("jj l u lll U").contains("There's nothing to redo.")
}

test "the waves are listed as the moves are made" {
  screen = screen_after(three_moves)
  expect screen.contains("3 moves in 2 waves")
  expect screen.contains("Wave 1 (2 moves): queue-1 → birch, web-1 → elm")
  expect screen.contains("Wave 2 (1 move): queue-2 → elm")
}

test "a wave can be replayed, with its old and new copies on the lanes" {
  first = screen_after("{three_moves}]")
  for text in ["Wave 1 at its fullest", "-web-1", "-queue-1", "+queue-1"] {
    expect first.contains(text)
  }

  expect not first.contains("-queue-2")
  expect screen_after("{three_moves}]\t").contains("+web-1")

  second = screen_after(three_moves + each("]]", "["))
  expect second.contains("-queue-2")
    and second.contains("+queue-2")
    and not second.contains("+web-1")
}

test "replaying changes nothing, and ends at Esc or past either end" {
  expect listed_moves(state_after("{three_moves}] l u")) == listed_moves(state_after(three_moves))
  expect not screen_after(three_moves + each("]]]", "][", "]{escape}")).contains("fullest")
  expect screen_after("]").contains("There are no waves yet.")
}

test "writing says what was written, and what's still to do" {
  expect screen_after("{three_moves}w")
    .contains("Wrote 3 moves in 2 waves to runbook.txt. 2 marked machines aren't empty.")
}

test "q asks only if the moves or marks differ from the runbook's" {
  keys = each("jj l q", "dq", "jj l wuq")
  expect screen_after(keys).contains("Quit without writing?")
}

test "q doesn't ask if there's nothing to lose" {
  keys = each("q", "jj l wq", "jj l uq", "ddq", "jj l qwq")
  expect not screen_after(keys).contains("Quit without writing?")
}

test "? explains the keys and signs" {
  expect screen_after("?").contains("undo or redo a move")
  expect screen_after("?" + each("?", "q", escape)) == screen_after("")
}

// In a real run the library would hide a panic, by undoing the key that caused it.
test "no keys make the view panic or lose the cursor, whatever the size of the screen" {
  keys = "hhjjklll    \t\t\tuUdax[]]{escape}{escape}wqn?"
  size = each((80, 24), (200, 50), (30, 12), (1, 1))
  var rng = random.new(7), state = open_example(), most_waves = 0
  for _ in 0..1500 {
    at = rng.below(keys.size)
    _ = screen_of(edit state, keys[at..at + 1], size)
    expect state.selected() is not none or state.scene().workloads_on(state.lane).is_empty()
    if state.mode is :carrying(workload) { expect state.selected() == workload }
    most_waves = max(most_waves, state.plan.wave_count())
  }

  expect most_waves >= 3
}

test "the example can be drained, beginning as README.md says" {
  in_readme = " l{escape}ljj \t \t \t "
  expect screen_after(in_readme).contains("Moved db-1 from ash to birch, in wave 2.")
  expect screen_after("{in_readme}a").contains("2 of 2 drained")

  // The other workloads fit once cache-2 has left elm. db-2 has to wait for that, and then for
  // db-1.
  rest = "llkkj ll " + "\t \t ".repeat(5)
  screen = screen_after("{in_readme}{rest}w")
  expect screen.contains("2 of 2 drained") and screen.contains("DRAIN: empty")
  expect screen.contains("Wrote 8 moves in 3 waves to runbook.txt.\n")
}

test "machines whose names begin alike can be told apart" {
  var cluster = samples.one_service([0])
  for edit machine in cluster.machines {
    machine.name = "gke-prod-default-pool-8c1f2a7b-{machine.name}"
  }

  var state = open_cluster(cluster)
  screen = screen_of(edit state, "", each((80, 24), (120, 40)))
  expect screen.contains("-m0") and screen.contains("-m1")
}

test "whatever its length, the name of what's under the cursor is shown in full" {
  filler = each("n", "東").repeat(each(0, 4, 8, 14, 16, 19, 25, 40))
  var cluster = samples.one_service([0], required: 1, apart: :zone)
  cluster.machines[0].name = "m{filler}0"
  cluster.machines[0].zone = each(none, "us-east1-b")
  cluster.workloads[0].name = "w{filler}0"
  var state = open_cluster(cluster)
  screen = screen_of(edit state, "", each((72, 24), (80, 24), (200, 50)))
  lane = lane_rows(screen, 0).join("")
  expect lane.contains("m{filler}0")
  expect lane.contains(cluster.machines[0].zone else "")
  expect lane.contains("›w")
  expect unspaced(screen)
    .contains(unspaced("w{filler}0 starts first · s needs 1 of 1 running · one per zone"))
}

test "a machine isn't called empty while its last workload is in hand, or still leaving" {
  var state = open_cluster(samples.one_service([0]), marked: [0])
  expect screen_of(edit state, each(" l", " l ]")).contains("DRAIN: 1 left")
}

fn has_gauge(rows: [Text], label: Str, room: Str) -> Bool {
  rows.any(row => row.starts_with(label) and row.ends_with(unspaced(room)))
}

test "a short terminal shows the gauges, and what's being carried" {
  size = (80, each(16, 12))
  var state = open_example()
  ash = lane_rows(screen_of(edit state, "", size), 0)
  expect has_gauge(ash, "mem", "4.5Gi free") and has_gauge(ash, "cpu", "3.5 free")
  expect ash.has(unspaced("›db-1* 8Gi 3"))

  screen = screen_of(edit state, " l", size)
  birch = lane_rows(screen, 1)
  expect has_gauge(birch, "mem", "1Gi OVER") and birch.has(unspaced("+db-1* 8Gi 3"))
  expect screen.contains("That would leave birch over capacity by 1Gi of memory.")
}

test "a terminal that's too small says so, and the rehearsal is still there when it grows" {
  var state = open_example(), session = ui.Session.new((80, 24))
  before = draw(edit session, edit state, "ljj \t ").text()
  expect before.contains("1 move in 1 wave") and before.contains("cache-1 → fir")
  session.resize((80, 6))
  expect draw(edit session, edit state).text().contains("The terminal is too small")
  session.resize((80, 24))
  expect draw(edit session, edit state).text() == before
}

// Machines and workloads have names of many lengths, and the first lane has a long list.
fn with_long_names() -> App {
  var cluster = samples.one_service([0, 0, 0, 0, 0, 0, 0, 0, 0, 0, 1, 2])
  for id in 0..cluster.machines.size { cluster.machines[id].name += "-東".repeat(id * 7) }
  for id in 0..cluster.workloads.size { cluster.workloads[id].name += "-n".repeat(id * 3) }
  open_cluster(cluster, marked: [0])
}

// Checks that a screen has all that she needs to make a move, or else couldn't have, and says so.
fn check_essentials(state: App, frame: tui.Frame) {
  screen = frame.text()
  status_line = status_text(state)

  // A title bar, a lane's two borders, its two gauges and a workload take six rows.
  can_fit = frame.columns >= 20
    and frame.rows >= 6 + tui.wrap([Run { text: status_line }], frame.columns).size
  expect unspaced(screen).starts_with("Theterminal") == not can_fit
  if not can_fit { return }

  lane_count = screen.lines()[1].count("╭")
  expect lane_count > 0
  for lane in 0..lane_count {
    rows = lane_rows(screen, lane)
    for label in ["mem", "cpu"] {
      expect has_gauge(rows, label, "free") or has_gauge(rows, label, "OVER")
    }
  }

  if state.selected() is some(id) {
    name = state.plan.cluster.workloads[id].name
    shown = if frame.columns >= 80 { name.first_bytes(20) } else { name.first_bytes(3) }
    expect ui.highlighted_text(frame)
      .lines()
      .any(line => ["›", "+", "-"].any(marker => line.contains("{marker}{shown}")))
  }

  expect unspaced(screen).contains(unspaced(status_line))
}

fn status_text(state: App) -> Text {
  var session = ui.Session.new((1, 1)), text = ""
  _ = session.render((edit provider) => with ui.View = edit provider { text = status(state).text })
  text
}

test "at any size, the screen has the essentials or says that it can't, and keys do the same" {
  set_time_limit(120s)
  keys = "hhjjklll    \t\t\tuUdax[]]{escape}{escape}"
  var state = if each(true, false) { open_example() } else { with_long_names() }
  var roomy = copy state, rng = random.new(11), session = ui.Session.new((80, 24))
  for columns in [80, 19, 20, 24, 33, 50, 72, 80, 101, 200] {
    for _ in 0..100 {
      session.resize((columns, 1 + rng.below(24)))
      resized = draw(edit session, edit state)
      check_essentials(state, resized)

      at = rng.below(keys.size)
      frame = draw(edit session, edit state, keys[at..at + 1])
      check_essentials(state, frame)
      expect screen_of(edit state, "") == screen_of(edit roomy, keys[at..at + 1])
    }
  }

  expect state.plan.moves == roomy.plan.moves and state.plan.wave_count() > 0
}

test "w and q work in a terminal that's too small" {
  var state = open_example()
  var session = ui.Session.new(each((80, 6), (10, 24), (1, 1), (0, 0)))
  _ = draw(edit session, edit state, "jj l qn")
  expect not session.has_quit()
  _ = draw(edit session, edit state, "wq")
  expect session.has_quit() and Fs.files["runbook.txt"].contains("Move queue-1 from ash to birch")
}

test "the cursor can be seen among workloads that are all arriving" {
  var state = open_cluster(samples.one_service([0, 0]))
  var session = ui.Session.new((80, 24))
  highlighted = ui.highlighted_text(draw(edit session, edit state, " l h l ]\t"))
  expect highlighted.contains("+w1") and not highlighted.contains("+w0")
  expect highlighted.contains("Drain rehearsal")
}

test "the opening screen counts the short services, if there are any" {
  size = (80, each(24, 12, 7))
  var two = open_snapshot(samples.edited_example(without: ["web-4", "api-3"]))
  expect screen_of(edit two, "", size).contains("2 services are already below strength.")

  var one = open_snapshot(samples.edited_example(without: ["cache-1", "cache-2"]))
  expect screen_of(edit one, "", size).contains("1 service is already below strength.")
  expect not screen_after(each("", "j")).contains("below strength")
}

test "a short service's workloads say so, and can move together if they start first" {
  var state = open_snapshot(samples.edited_example(without: ["web-4", "api-3"]))
  expect screen_of(edit state, "").contains("db needs 2 of 3 running · one per zone")
  expect screen_of(edit state, "j").contains("web needs 4, has 3 · already below strength")
  expect screen_of(edit state, " \t").contains(" fits ")
  expect screen_of(edit state, " hkkj ll ").contains("Wave 1 (2 moves): web-1 → elm, web-3 → fir")
}

test "a short service's workloads can't move if they stop first, but another's can" {
  source = samples.edited_example([(`"queue", "required": 1`, `"queue", "required": 3`)])
  var state = open_snapshot(source)
  screen = screen_of(edit state, "jj lll ")
  expect screen.count(" needed ") == 3
  expect screen.contains(
    "Refused: that would leave queue below strength, with 1 running and 3 required."
  )
  expect screen_of(edit state, "\t").contains("No unmarked machine can take queue-1")
  expect screen_of(edit state, "{escape}{end}jj h ")
    .contains("Moved batch-1 from oak to fir, in wave 1.")
}

test "a pinned workload can't be picked up, and its row and its rules say so" {
  var state = open_snapshot(samples.pinned_example(["web-1", "web-2"]))
  screen = screen_of(edit state, each("j ", "j\r"))
  expect screen.contains("web-1 is pinned.") and state.mode is :browsing
  expect screen.contains("web-1 starts first · pinned · web needs 4 of 4 running")
  expect lane_rows(screen, 0).has(unspaced("›web-1 @ 2Gi 1")) and screen.count("@") == 2
  expect not screen_of(edit state, "j").contains("pinned")
  expect unspaced(screen_of(edit state, "?")).contains(unspaced("@ is pinned"))
}

test "a pinned workload still takes room, keeps others away and adds to its service's strength" {
  var state = open_snapshot(samples.pinned_example(["web-2", "queue-2"]))
  (keys, outcome) = each(
    (" l ", "birch over capacity by 1Gi of memory"),
    ("j l ", "web-1 and web-2 on one machine"),
    ("jj l ", "Moved queue-1"),
  )
  expect screen_of(edit state, keys).contains(outcome)
}

test "a long name doesn't hide the sign of a pin" {
  var cluster = samples.one_service([0])
  cluster.workloads[0].name = "w".repeat(60)
  cluster.workloads[0].is_pinned = true
  var state = open_cluster(cluster)
  expect lane_rows(screen_of(edit state, "", (each(20, 80), 24)), 0).join("").contains("@")
}

test "a drains the example, with the same runbook as if its moves were made by hand" {
  var state = open_example()
  screen = screen_of(edit state, "a")
  expect screen.lines().has("Planned 9 moves, 3 of them to make room.")
  expect listed_moves(state) == planned_example
  for text in ["›queue-2", "Wave 1 (5 moves):", "Wave 3 (1 move):"] { expect screen.contains(text) }

  press(edit state, "w")
  written = Fs.files.swap_remove("runbook.txt")
  var by_hand = open_example()
  for move in state.plan.moves {
    row = by_hand.scene().workloads_on(move.from).find(move.workload) else panic("it isn't there")
    select = "{home}{"l".repeat(move.from)}kkkkk{"j".repeat(row)}"
    press(edit by_hand, "{select} {home}{"l".repeat(move.to)} ")
  }

  press(edit by_hand, "w")
  expect written == Fs.files["runbook.txt"]
}

test "a goes on from her moves, and is undone and redone whole" {
  var state = open_example()
  expect screen_of(edit state, "{cache_to_fir}a")
    .lines()
    .has("Planned 7 moves, 1 of them to make room.")
  planned = listed_moves(state)
  expect planned == [
    "cache-1 from birch to fir (1)",
    "db-1 from ash to birch (2)",
    "db-2 from cedar to elm (1)",
    "web-1 from ash to fir (1)",
    "cache-2 from elm to oak (1)",
    "web-3 from cedar to elm (2)",
    "queue-1 from ash to oak (1)",
    "queue-2 from cedar to fir (2)",
  ]

  expect screen_of(edit state, "a").lines().has("No marked machine has anything left on it.")
  undone = screen_of(edit state, "u")
  expect undone.contains("1 move in 1 wave") and undone.lines().has("Undid 7 moves.")
  expect undone.contains("›db-1")
  expect screen_of(edit state, "u").contains("0 moves in 0 waves")
  redone = screen_of(edit state, "UU")
  expect redone.contains("8 moves in 2 waves") and redone.lines().has("Redid 7 moves.")
  expect redone.contains("›queue-2") and listed_moves(state) == planned
}

test "a leaves a pinned workload where it is" {
  var state = open_snapshot(samples.pinned_example(["web-1", "web-2"]))
  expect screen_of(edit state, "j a")
    .lines()
    .has("Planned 6 moves, 1 of them to make room. 1 stuck, first web-1: pinned.")
  expect listed_moves(state) == [
    "cache-1 from birch to oak (1)",
    "db-1 from ash to birch (2)",
    "db-2 from cedar to elm (1)",
    "web-3 from cedar to fir (1)",
    "queue-1 from ash to oak (1)",
    "queue-2 from cedar to fir (2)",
  ]

  press(edit state, "w")
  expect Fs.files["runbook.txt"].contains("ash: NOT EMPTIED, and still has web-1\n")
  expect Fs.files["runbook.txt"].contains("cedar: empty after wave 2")
}

test "a pinned workload doesn't make room, and a press that moves nothing isn't one to undo" {
  var state = open_snapshot(samples.pinned_example(["web-2", "api-1", "cache-1"]))
  screen = screen_of(edit state, "a")
  expect screen.lines().has("Planned 6 moves, 1 of them to make room. 1 stuck, first db-1: full.")
  expect screen.contains("›db-1")
  expect listed_moves(state) == [
    "db-2 from cedar to elm (1)",
    "web-1 from ash to fir (1)",
    "cache-2 from elm to oak (1)",
    "web-3 from cedar to elm (2)",
    "queue-1 from ash to birch (1)",
    "queue-2 from cedar to oak (2)",
  ]

  again = screen_of(edit state, "la")
  expect again.lines().has("1 stuck, first db-1: full.") and again.contains("›db-1")
  expect screen_of(edit state, "u").contains("0 moves in 0 waves")
}

test "room is made by a workload that starts first, even if another is smaller" {
  rule = (`"required": 4, "handover": "start_first"`, `"required": 3, "handover": "stop_first"`)
  var state = open_snapshot(samples.edited_example([rule]))
  expect screen_of(edit state, "a").lines().has("Planned 8 moves, 2 of them to make room.")
  expect listed_moves(state)[..2] == ["cache-1 from birch to oak (1)", "db-1 from ash to birch (2)"]
  expect not listed_moves(state).any(move => move.starts_with("web-2"))
}

test "a says that a workload is needed if its service can't spare it" {
  source = samples.edited_example([(`"queue", "required": 1`, `"queue", "required": 3`)])
  var state = open_snapshot(source)
  screen = screen_of(edit state, "a")
  expect screen.lines()
    .has("Planned 7 moves, 3 of them to make room. 2 stuck, first queue-1: needed.")
  expect screen.contains("queue-1* stops first · queue needs 3, has 2")
  expect listed_moves(state) == planned_example[..7]
}

test "a says that a workload clashes if every unmarked machine is too close to another copy" {
  var state = open_example()
  expect screen_of(edit state, "lda")
    .lines()
    .has("Planned 8 moves, 1 of them to make room. 2 stuck, first db-1: clash.")
  expect listed_moves(state) == [
    "db-2 from cedar to elm (1)",
    "api-1 from birch to oak (1)",
    "cache-1 from birch to fir (1)",
    "web-1 from ash to fir (1)",
    "cache-2 from elm to oak (1)",
    "web-2 from birch to elm (2)",
    "queue-1 from ash to fir (1)",
    "queue-2 from cedar to elm (2)",
  ]
  expect state.unfinished() == Set.of([0, 2])
}

test "a does nothing with a workload in hand, or during a replay" {
  keys = each(" ", " l", "{three_moves}]")
  expect screen_after("{keys}a") == screen_after(keys)
    and listed_moves(state_after("{keys}a")) == listed_moves(state_after(keys))
}

test "a press of one move is counted too" {
  var state = open_cluster(samples.one_service([0]), marked: [0])
  expect screen_of(edit state, "a").lines().has("Planned 1 move.")
  expect screen_of(edit state, "u").lines().has("Undid 1 move.")
  expect screen_of(edit state, "U").lines().has("Redid 1 move.")
}

test "only a press that moves something changes the work, or leaves nothing to redo" {
  expect listed_moves(state_after("au{home}dlldaU")) == listed_moves(state_after("a"))
  expect screen_after("{cache_to_fir}uaU").contains("There's nothing to redo.")
  expect screen_after("aq").contains("Quit without writing?")
  expect not screen_after("awaq").contains("Quit without writing?")
}

test "her moves are undone and redone singly, where a press used to be" {
  expect listed_moves(state_after("au{home}kkk{three_moves}uuuU"))
    == ["queue-1 from ash to birch (1)"]
}

test "the list of keys and the help have a, and all of the list fits in 80 columns" {
  expect screen_after("").lines().any(line => line.contains("a plan") and line.contains("? help"))
  expect screen_after("?").contains("plan the moves that empty the marked machines")
}

// Puts the cursor on a workload, types these keys, and returns the screen.
fn press_on(edit state: App, name: Str, keys: Str) -> Text {
  id = state.plan.cluster.workloads.find_where(workload => workload.name == name)
    else panic("there's no such workload")
  lane = state.plan.final_placement()[id]
  row = state.scene().workloads_on(lane).find(id) else panic("it isn't there")
  screen_of(edit state, "{home}{"l".repeat(lane)}kkkkkk{"j".repeat(row)}{keys}")
}

// Returns the example once each of these workloads has been carried to its machine.
fn example_after(moves: [(Str, Str)]) -> App {
  var state = open_example()
  for (name, to) in moves {
    lane = state.plan.cluster.machines.find_where(machine => machine.name == to)
      else panic("there's no such machine")
    expect press_on(edit state, name, " {home}{"l".repeat(lane)} ").contains("Moved {name}")
  }

  state
}

test "x takes back one move, and leaves the runbook that the others would have made" {
  var state = example_after([("web-1", "fir"), ("queue-1", "oak"), ("db-2", "elm")])
  screen = press_on(edit state, "web-1", "x")
  expect screen.lines().has("Took back web-1 from ash to fir.")
  expect screen.contains("2 moves in 1 wave") and cursor(state) == "web-1 in ash"

  press(edit state, "w")
  written = Fs.files.swap_remove("runbook.txt")
  var others = example_after([("queue-1", "oak"), ("db-2", "elm")])
  press(edit others, "w")
  expect written == Fs.files["runbook.txt"]
}

test "a move that only waited for the one taken back comes earlier, until that's restored" {
  var state = example_after([("queue-1", "oak"), ("queue-2", "fir")])
  expect press_on(edit state, "queue-1", "x").contains("1 move in 1 wave")
  expect listed_moves(state) == ["queue-2 from cedar to fir (1)"]
  expect screen_of(edit state, "lu").lines().has("Restored queue-1 from ash to oak.")
  expect listed_moves(state) == ["queue-1 from ash to oak (1)", "queue-2 from cedar to fir (2)"]
  expect cursor(state) == "queue-1 in oak"

  press(edit state, "u")
  expect listed_moves(state) == ["queue-1 from ash to oak (1)"]
  expect screen_of(edit state, "UU").lines().has("Took back queue-1 from ash to oak.")
  expect listed_moves(state) == ["queue-2 from cedar to fir (1)"]
    and cursor(state) == "queue-1 in ash"
}

test "x takes back a workload's moves one at a time, and then says that there's none" {
  var state = example_after([("web-1", "fir"), ("web-1", "elm")])
  expect screen_of(edit state, "x").lines().has("Took back web-1 from fir to elm.")
  expect cursor(state) == "web-1 in fir"
  expect screen_of(edit state, "x").contains("0 moves in 0 waves")
    and cursor(state) == "web-1 in ash"
  expect screen_of(edit state, "x").lines().has("web-1 has no move to take back.")
  expect screen_of(edit state, "u").contains("1 move in 1 wave") and cursor(state) == "web-1 in fir"
}

test "x takes one move out of a press of a, which is still undone whole" {
  var state = state_after("a")
  expect press_on(edit state, "queue-1", "xw").contains("8 moves in 3 waves")
  eight = listed_moves(state)
  expect eight[..7] == planned_example[..7] and eight[7] == "queue-2 from cedar to fir (1)"
  expect Fs.files["runbook.txt"].contains("ash: NOT EMPTIED, and still has queue-1\n")
  expect Fs.files["runbook.txt"].contains("cedar: empty after wave 3")

  press(edit state, "u")
  expect listed_moves(state) == planned_example
  expect screen_of(edit state, "u").lines().has("Undid 9 moves.")
  press(edit state, "UU")
  expect listed_moves(state) == eight
}

test "a plans again what x took back" {
  var state = state_after("a")
  expect press_on(edit state, "queue-1", "xa").lines().has("Planned 1 move.")
  planned = listed_moves(state)
  expect planned.last() == "queue-1 from ash to oak (2)"
  for (key, size) in [("u", 8), ("u", 9), ("u", 0), ("U", 9), ("U", 8), ("U", 9)] {
    press(edit state, key)
    expect state.plan.moves.size == size
  }

  expect listed_moves(state) == planned
}

test "only an x that takes a move back leaves nothing to redo" {
  var state = example_after([("web-1", "fir"), ("queue-1", "oak")])
  press(edit state, "u")
  expect press_on(edit state, "db-1", "xU").contains("Redid queue-1 from ash to oak")
  press(edit state, "u")
  expect press_on(edit state, "web-1", "xU").lines().has("There's nothing to redo.")

  // Undoing the x doesn't bring back what could be redone before it.
  expect screen_of(edit state, "uuUUU").lines().has("There's nothing to redo.")
  expect state.plan.moves.is_empty()
}

test "q asks about a move that was taken back, unless it has been restored" {
  var state = open_example(), session = ui.Session.new((80, 24))
  press(edit state, "aw")
  expect press_on(edit state, "queue-2", "x").contains("not written")
  is_restored = each(false, true)
  frame = draw(edit session, edit state, if is_restored { "uq" } else { "q" })
  expect frame.text().contains("Quit without writing?") == not is_restored
  expect session.has_quit() == is_restored
}

test "x does nothing with a workload in hand, during a replay, in an empty lane or in a dialog" {
  keys = each("a ", "a l", "a]", "a{home}", "a{home}U", "a?", "aq")
  expect screen_after("{keys}x") == screen_after(keys)
  expect screen_after("{keys}x{escape}").contains("9 moves in 3 waves")
}

test "x is refused if a later move needs the room, and that changes nothing" {
  var state = state_after("axuw")
  expect not press_on(edit state, "web-2", "x").contains("not written")
  expect status_text(state)
    == "Refused: without web-2's move, moving db-1 from ash to birch would leave birch over "
      + "capacity by 1Gi of memory."
  expect listed_moves(state) == planned_example and cursor(state) == "web-2 in elm"
  expect screen_of(edit state, "U").contains("Took back queue-2")

  // It can go once the moves that depend on it have.
  _ = press_on(edit state, "db-1", "x")
  _ = press_on(edit state, "web-2", "x")
  expect status_text(state).ends_with("would leave web-3 and web-2 on one machine.")
  _ = press_on(edit state, "web-3", "x")
  expect press_on(edit state, "web-2", "x").contains("Took back web-2 from birch to elm.")
}

test "the help has x, and the list of keys is as it was" {
  expect screen_after("?").contains("take back this workload's last move, and keep the rest")
  expect screen_after("").lines().last()
    == "space lift  tab next  a plan  u undo  d drain  ] replay  w write  q quit  ? help"
}

// What the screen shows, at any size. Each view_*.tests file has one group of keys, or one rule.
import random
import system { FakeDisk }
import ./samples
import ./screens {
  draw, escape, lane_rows, open_cluster, open_example, screen_after, screen_of, unspaced,
}

with Fs, Disk, FileInfo = FakeDisk.new(), keyboard.Keyboard = samples.Undisturbed {}

fn has_gauge(rows: [Text], label: Str, room: Str) -> Bool {
  rows.any(row => row.starts_with(label) and row.ends_with(unspaced(room)))
}

// Machines and workloads have names of many lengths, and the first lane has a long list.
fn with_long_names() -> App {
  var cluster = samples.one_service([0, 0, 0, 0, 0, 0, 0, 0, 0, 0, 1, 2])
  for id in 0..cluster.machines.size { cluster.machines[id].name += "-東".repeat(id * 7) }
  for id in 0..cluster.workloads.size { cluster.workloads[id].name += "-n".repeat(id * 3) }
  open_cluster(cluster, marked: [0])
}

// Checks that a screen has all that she needs to make a move, or else couldn't have, and says so.
fn check_essentials(state: App, frame: tui.Frame) {
  screen = frame.text()
  status_line = status_text(state)

  // A title bar, a lane's two borders, its two gauges and a workload take six rows.
  can_fit = frame.columns >= 20
    and frame.rows >= 6 + tui.wrap([Run { text: status_line }], frame.columns).size
  expect unspaced(screen).starts_with("Theterminal") == not can_fit
  if not can_fit { return }

  lane_count = screen.lines()[1].count("╭")
  expect lane_count > 0
  for lane in 0..lane_count {
    rows = lane_rows(screen, lane)
    for label in ["mem", "cpu"] {
      expect has_gauge(rows, label, "free") or has_gauge(rows, label, "OVER")
    }
  }

  if state.selected() is some(id) {
    name = state.plan.cluster.workloads[id].name
    shown = if frame.columns >= 80 { name.first_bytes(20) } else { name.first_bytes(3) }
    expect ui.highlighted_text(frame)
      .lines()
      .any(line => ["›", "+", "-"].any(marker => line.contains("{marker}{shown}")))
  }

  expect unspaced(screen).contains(unspaced(status_line))
}

fn status_text(state: App) -> Text {
  var session = ui.Session.new((1, 1)), text = ""
  _ = session.render((edit provider) => with ui.View = edit provider { text = status(state).text })
  text
}

test "a lane shows its machine's free room and its workloads" {
  screen = screen_after("")
  for text in [
    "ash · east", "DRAIN: 3 left", "4.5Gi free", "3.5 free", "›db-1*", "0 of 2 drained",
  ] {
    expect screen.contains(text)
  }
}

test "the rules for the workload under the cursor are spelled out" {
  expect screen_after("").contains("db-1* stops first · db needs 2 of 3 running · one per zone")
  expect screen_after("lj").contains("api-1 starts first · api needs 3 of 3 running")
}

test "a machine isn't called empty while its last workload is in hand, or still leaving" {
  var state = open_cluster(samples.one_service([0]), marked: [0])
  expect screen_of(edit state, each(" l", " l ]")).contains("DRAIN: 1 left")
}

test "the cursor can be seen among workloads that are all arriving" {
  var state = open_cluster(samples.one_service([0, 0]))
  var session = ui.Session.new((80, 24))
  highlighted = ui.highlighted_text(draw(edit session, edit state, " l h l ]\t"))
  expect highlighted.contains("+w1") and not highlighted.contains("+w0")
  expect highlighted.contains("Drain rehearsal")
}

test "machines whose names begin alike can be told apart" {
  var cluster = samples.one_service([0])
  for edit machine in cluster.machines {
    machine.name = "gke-prod-default-pool-8c1f2a7b-{machine.name}"
  }

  var state = open_cluster(cluster)
  screen = screen_of(edit state, "", each((80, 24), (120, 40)))
  expect screen.contains("-m0") and screen.contains("-m1")
}

test "whatever its length, the name of what's under the cursor is shown in full" {
  filler = each("n", "東").repeat(each(0, 4, 8, 14, 16, 19, 25, 40))
  var cluster = samples.one_service([0], required: 1, apart: :zone)
  cluster.machines[0].name = "m{filler}0"
  cluster.machines[0].zone = each(none, "us-east1-b")
  cluster.workloads[0].name = "w{filler}0"
  var state = open_cluster(cluster)
  screen = screen_of(edit state, "", each((72, 24), (80, 24), (200, 50)))
  lane = lane_rows(screen, 0).join("")
  expect lane.contains("m{filler}0")
  expect lane.contains(cluster.machines[0].zone else "")
  expect lane.contains("›w")
  expect unspaced(screen)
    .contains(unspaced("w{filler}0 starts first · s needs 1 of 1 running · one per zone"))
}

test "? explains the keys and signs" {
  expect screen_after("?").contains("undo or redo a move")
  expect screen_after("?" + each("?", "q", escape)) == screen_after("")
}

test "the list of keys and the help have a, and all of the list fits in 80 columns" {
  expect screen_after("").lines().any(line => line.contains("a plan") and line.contains("? help"))
  expect screen_after("?").contains("plan the moves that empty the marked machines")
}

test "the help has x, and the list of keys on the last row leaves it out" {
  expect screen_after("?").contains("take back this workload's last move, and keep the rest")
  expect screen_after("").lines().last()
    == "space lift  tab next  a plan  u undo  d drain  ] replay  w write  q quit  ? help"
}

test "a short terminal shows the gauges, and what's being carried" {
  size = (80, each(16, 12))
  var state = open_example()
  ash = lane_rows(screen_of(edit state, "", size), 0)
  expect has_gauge(ash, "mem", "4.5Gi free") and has_gauge(ash, "cpu", "3.5 free")
  expect ash.has(unspaced("›db-1* 8Gi 3"))

  screen = screen_of(edit state, " l", size)
  birch = lane_rows(screen, 1)
  expect has_gauge(birch, "mem", "1Gi OVER") and birch.has(unspaced("+db-1* 8Gi 3"))
  expect screen.contains("That would leave birch over capacity by 1Gi of memory.")
}

test "a terminal that's too small says so, and the rehearsal is still there when it grows" {
  var state = open_example(), session = ui.Session.new((80, 24))
  before = draw(edit session, edit state, "ljj \t ").text()
  expect before.contains("1 move in 1 wave") and before.contains("cache-1 → fir")
  session.resize((80, 6))
  expect draw(edit session, edit state).text().contains("The terminal is too small")
  session.resize((80, 24))
  expect draw(edit session, edit state).text() == before
}

test "at any size, the screen has the essentials or says that it can't, and keys do the same" {
  set_time_limit(120s)
  keys = "hhjjklll    \t\t\tuUdax[]]{escape}{escape}"
  var state = if each(true, false) { open_example() } else { with_long_names() }
  var roomy = copy state, rng = random.new(11), session = ui.Session.new((80, 24))
  for columns in [80, 19, 20, 24, 33, 50, 72, 80, 101, 200] {
    for _ in 0..100 {
      session.resize((columns, 1 + rng.below(24)))
      resized = draw(edit session, edit state)
      check_essentials(state, resized)

      at = rng.below(keys.size)
      frame = draw(edit session, edit state, keys[at..at + 1])
      check_essentials(state, frame)
      expect screen_of(edit state, "") == screen_of(edit roomy, keys[at..at + 1])
    }
  }

  expect state.plan.moves == roomy.plan.moves and state.plan.wave_count() > 0
}

// In a real run the library would hide a panic, by undoing the key that caused it.
test "no keys make the view panic or lose the cursor, whatever the size of the screen" {
  keys = "hhjjklll    \t\t\tuUdax[]]{escape}{escape}wqn?"
  size = each((80, 24), (200, 50), (30, 12), (1, 1))
  var rng = random.new(7), state = open_example(), most_waves = 0
  for _ in 0..1500 {
    at = rng.below(keys.size)
    _ = screen_of(edit state, keys[at..at + 1], size)
    expect state.selected() is not none or state.scene().workloads_on(state.lane).is_empty()
    if state.mode is :carrying(workload) { expect state.selected() == workload }
    most_waves = max(most_waves, state.plan.wave_count())
  }

  expect most_waves >= 3
}

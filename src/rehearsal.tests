// Types drawn keys at drawn clusters, and compares each refusal, drain badge and written runbook
// with what the slow model expects. Only the cursor's position and the wording of amounts come from
// the program.
import io
import random
import system { FakeDisk }
import extra/term_ui as ui
import ./app { App }
import ./cluster { Amounts, Cluster, Resource }
import ./keyboard { Keyboard }
import ./model { Instance }
import ./plan { Move }
import ./planner_model
import ./samples
import ./screens
import ./wording { amount }

with Fs, Disk, FileInfo, FileControl = FakeDisk.new(), Keyboard = samples.Undisturbed {}

// What the operator has done so far, going by her keys.
data Rehearsal {
  cluster: Cluster,
  marks: Set<Size>,
  moves: List<Move> = [],
  // All of the moves, as each `u` and each `U` would leave them.
  past: List<List<Move>> = [],
  future: List<List<Move>> = [],
  in_hand: Size? = none,
  replayed: Int? = none,
  // Each refusal, redo and so on, to show that the keys reach them.
  events: List<Event> = [],
}

type Event =
  | refused
  | undone
  | redone
  | planned
  | stuck
  | pinned
  | taken_back
  | restored
  | depended_on
  | nothing_to_take_back
  | written
  | written_with_second_move
  | written_with_emptied
  | written_with_short
  | written_without_short

fn Rehearsal.places(self, stage: Int) -> List<Size> {
  var places = @cluster.workloads.map(workload => workload.home)
  for wave in 0..stage {
    for move in @moves.filter(move => move.wave == wave) { places[move.workload] = move.to }
  }

  places
}

fn Rehearsal.last_places(self) -> List<Size> { @places(model.wave_count(@moves)) }

// `lane` and `selected` say where the cursor was, and `screen` is what the key left there.
fn Rehearsal.press(edit self, key: Char, lane: Size, selected: Size?, screen: Str) {
  if @in_hand is some(workload) {
    if key == ' ' { @drop(workload, lane, screen) }
    if key == '\x1b' { @in_hand = none }
  } else if @replayed is some(wave) {
    if key == ']' { @replay(wave + 1) }
    if key == '[' { @replay(wave - 1) }
    if key == '\x1b' { @replayed = none }
  } else {
    match key {
      ' ' => {
        expect if selected is some(id) {
          @last_places()[id] == lane
        } else {
          not @last_places().has(lane)
        }

        if selected is some(id) and @cluster.workloads[id].is_pinned {
          expect screen.contains("w{id} is pinned.")
          @events.push(:pinned)
        } else {
          @in_hand = selected
        }
      }
      'a' => @plan_rest(screen)
      'x' => if selected is some(id) { @take_back(id, screen) }
      'u' => if @past.pop() is some(moves) {
        if moves.size > @moves.size {
          expect screen.contains("Restored")
          @events.push(:restored)
        }

        @future.push(replace(edit @moves, moves))
        @events.push(:undone)
      }
      'U' => if @future.pop() is some(moves) {
        for at, move in moves {
          expect model.earliest(@cluster, moves[..at], move.workload, move.from, move.to) == move
        }

        @past.push(replace(edit @moves, moves))
        @events.push(:redone)
      }
      'd' => if @marks.has(lane) { _ = @marks.swap_remove(lane) } else { @marks.add(lane) }
      ']' => @replay(0)
      '[' => @replay(model.wave_count(@moves) - 1)
      else => {}
    }
  }

  if key == 'w' { @check_runbook(io.read_text("runbook.txt")) }
}

// Each marked lane counts the copies that are on it, including one that hovers over `lane`.
fn Rehearsal.check_badges(self, lane: Size, screen: Str) {
  wave = @replayed else model.wave_count(@moves)
  var instances = model.moments(@cluster, @places(wave), @moves.filter(move => move.wave == wave))
    .flat_map(moment => moment)
  if @in_hand is some(workload) { instances.push(Instance { workload, machine: lane }) }
  expected = @marks.keys().sorted().map(machine => {
    left = Set.of(instances.filter(i => i.machine == machine).map(i => i.workload)).size
    if left == 0 { "empty" } else { "{left}" }
  })

  badges = screen.split_text("DRAIN: ").map(part => "{part.cut(' ').0}")
  expect badges[1..] == expected
}

fn Rehearsal.replay(edit self, wave: Int) {
  @replayed = if 0 <= wave < model.wave_count(@moves) { wave } else { none }
}

fn Rehearsal.drop(edit self, workload: Size, to: Size, screen: Str) {
  from = @last_places()[workload]
  if from != to {
    move = model.earliest(@cluster, @moves, workload, from, to) else {
      reasons = @reasons_against(Move { workload, from, to, wave: 0 })
      expect reasons.any(reason => screen.contains("Refused: that would leave {reason}."))
      return @events.push(:refused)
    }

    expect screen.contains("Moved w{workload} from m{from} to m{to}, in wave {move.wave + 1}.")
    @change_to(@moves + [move])
  }

  @in_hand = none
}

fn Rehearsal.change_to(edit self, take moves: List<Move>) {
  @past.push(replace(edit @moves, moves))
  @future.clear()
}

fn Rehearsal.take_back(edit self, id: Size, screen: Str) {
  at = @moves.find_last_where(move => move.workload == id) else {
    expect screen.contains("w{id} has no move to take back.")
    return @events.push(:nothing_to_take_back)
  }

  (moves, impossible) = model.all_but(@cluster, @moves, at)
  if impossible is some(later) {
    cause = "without w{id}'s move, moving w{later.workload} from m{later.from} to m{later.to}"
    reasons = Rehearsal { ..self, moves }.reasons_against(later)
    expect reasons.any(reason => screen.contains("Refused: {cause} would leave {reason}."))
    return @events.push(:depended_on)
  }

  expect screen.contains("Took back w{id} from m{@moves[at].from} to m{@moves[at].to}.")
  @change_to(moves)
  @events.push(:taken_back)
}

fn Rehearsal.plan_rest(edit self, screen: Str) {
  expected = planner_model.press(@cluster, @marks, @moves)
  added = expected.moves[@moves.size..]
  if not added.is_empty() {
    expect screen.contains("Planned {added.size} move")
    @change_to(expected.moves)
    @events.push(:planned)
  }

  if expected.stuck.first() is some((id, reason)) {
    expect screen.contains("{expected.stuck.size} stuck, first w{id}: {reason}.")
    @events.push(:stuck)
  }
}

// Returns every true reason for refusing a move that comes after the last wave.
fn Rehearsal.reasons_against(self, move: Move) -> List<Text> {
  moments = model.moments(@cluster, @last_places(), [move])
  (memory, cpu) = @peak(moments, move.to)
  capacity = @cluster.machines[move.to].capacity
  id = @cluster.workloads[move.workload].service
  service = @cluster.services[id]
  var reasons = List<Text>()
  if memory > capacity.memory_mib {
    reasons.push("m{move.to} over capacity by {memory - capacity.memory_mib}Mi of memory")
  }

  if cpu > capacity.cpu_millis {
    reasons.push("m{move.to} over capacity by {amount(:cpu, cpu - capacity.cpu_millis)} CPU")
  }

  running = @fewest(moments, id)
  if running < service.required {
    reasons.push("s{id} below strength, with {running} running and {service.required} required")
  }

  for other, place in @last_places() {
    if other == move.workload or @cluster.workloads[other].service != id { continue }
    pair = "w{move.workload} and w{other}"
    shares_zone = @cluster.machines[place].zone == @cluster.machines[move.to].zone
    if service.apart == :machine and place == move.to { reasons.push("{pair} on one machine") }
    if service.apart == :zone and shares_zone { reasons.push("{pair} in one zone") }
  }

  reasons
}

// Returns the most memory and processor that a machine uses at any of these moments.
fn Rehearsal.peak(self, moments: [List<Instance>], machine: Size) -> (Int, Int) {
  var memory = 0, cpu = 0
  for instances in moments {
    needs =
      instances.filter(i => i.machine == machine).map(i => @cluster.workloads[i.workload].needs)
    memory = max(memory, needs.sum(need => need.memory_mib))
    cpu = max(cpu, needs.sum(need => need.cpu_millis))
  }

  (memory, cpu)
}

fn Rehearsal.fewest(self, moments: [List<Instance>], service: Size) -> Int {
  var fewest = @cluster.workloads.size
  for instances in moments {
    own = instances.map(i => i.workload).filter(id => @cluster.workloads[id].service == service)
    fewest = min(fewest, Set.of(own).size)
  }

  fewest
}

fn Rehearsal.check_runbook(edit self, text: Str) {
  waves = model.wave_count(@moves)
  size = "{@moves.size.with_noun("move", "moves")} in {waves.with_noun("wave", "waves")}"
  var expected: List<Text> = ["DRAIN RUNBOOK: {size}"]
  if not @marks.is_empty() { expected.push("Machines to empty:") }
  for machine in @marks.keys().sorted() { expected.push("m{machine}: {@outcome(machine)}") }
  expected.append(@shortage_lines())
  for wave in 0..waves { expected.append(@wave_lines(wave)) }

  paragraphs = text.split_text("\n\n").filter(part => not part.starts_with("This holds only while"))
  expect paragraphs.join("\n").lines().map(line => "{line.trim()}") == expected

  @events.push(:written)
  if Set.of(@moves.map(move => move.workload)).size < @moves.size {
    @events.push(:written_with_second_move)
  }

  if text.contains("is empty.") { @events.push(:written_with_emptied) }
  @events.push(
    if text.contains("Already below") { :written_with_short } else { :written_without_short }
  )
}

fn Rehearsal.shortage_lines(self) -> List<Text> {
  var lines = List<Text>()
  for id, service in @cluster.services {
    if not model.is_short(@cluster, id) { continue }
    running = @fewest(model.moments(@cluster, @places(0), []), id)
    lines.push("s{id} has {running} running, with {service.required} required")
  }

  if not lines.is_empty() { lines.insert(0, "Already below strength:") }
  lines
}

fn Rehearsal.outcome(self, machine: Size) -> Text {
  var left = List<Text>()
  for id, place in @last_places() {
    if place == machine { left.push("w{id}") }
  }

  if not left.is_empty() { return "NOT EMPTIED, and still has {left.join(", ")}" }
  for stage in reverse 0..model.wave_count(@moves) {
    if @places(stage).has(machine) { return "empty after wave {stage + 1}" }
  }

  "empty already"
}

fn Rehearsal.wave_lines(self, wave: Size) -> List<Text> {
  moves = @moves.filter(move => move.wave == wave)
  var lines: List<Text> = ["WAVE {wave + 1} OF {model.wave_count(@moves)}"]
  for move in moves {
    start = "[ ] Start w{move.workload} on m{move.to}, and wait until it's running."
    stop = "[ ] Stop w{move.workload} on m{move.from}, and wait until it's gone."
    service = @cluster.services[@cluster.workloads[move.workload].service]
    lines.push("Move w{move.workload} from m{move.from} to m{move.to}:")
    lines.extend(if service.handover == :start_first { [start, stop] } else { [stop, start] })
  }

  lines.push("At worst, during this wave:")
  moments = model.moments(@cluster, @places(wave), moves)
  for machine in Set.of(moves.map(move => move.to)) {
    (memory, cpu) = @peak(moments, machine)
    capacity = @cluster.machines[machine].capacity
    cores = "{amount(:cpu, cpu)} of {amount(:cpu, capacity.cpu_millis)} CPU"
    lines.push("m{machine} uses {memory}Mi of {capacity.memory_mib}Mi memory and {cores}")
  }

  for id in Set.of(moves.map(move => @cluster.workloads[move.workload].service)) {
    required = @cluster.services[id].required
    lines.push("s{id} has {@fewest(moments, id)} running, with {required} required")
  }

  for machine in @marks.keys().sorted() {
    if @outcome(machine) == "empty after wave {wave + 1}" {
      lines.push("When this wave is over, m{machine} is empty.")
    }
  }

  lines
}

// Draws a cluster that keeps its rules, whose machines differ in size, and marks some of them.
fn draw_start(edit rng: random.Rng) -> Rehearsal {
  loop {
    var cluster = model.crowded_cluster(edit rng)
    for edit machine in cluster.machines {
      machine.capacity = Amounts {
        memory_mib: u32(8 + rng.below(8)),
        cpu_millis: u32(8 + rng.below(8)),
      }
    }

    for edit workload in cluster.workloads { workload.is_pinned = rng.below(6) == 0 }
    var marks = Set<Size>()
    for _ in 0..rng.below(5) { marks.add(rng.below(4)) }
    if model.is_safe_plan(cluster, []) { return Rehearsal { cluster, marks } }
  }
}

fn Rehearsal.snapshot_json(self) -> Text {
  var machines = List<Text>()
  for id, machine in @cluster.machines {
    machines.push("""
      \{"name": "m{id}", "zone": "{machine.zone else ""}", {amounts_json(machine.capacity)},
      "drain": {@marks.has(id)}}
      """)
  }

  services = @cluster.services.map(service => """
    \{"name": "{service.name}", "required": {service.required}, "handover": "{service.handover.name}",
    "apart": {if service.apart is some(scope) { "\"{scope.name}\"" } else { "null" }}}
    """)
  workloads = @cluster.workloads.map(workload => """
    \{"name": "{workload.name}", "service": "s{workload.service}", "machine": "m{workload.home}",
    {amounts_json(workload.needs)}, "pinned": {workload.is_pinned}}
    """)
  """
    \{"machines": [{machines.join(",")}], "services": [{services.join(",")}],
    "workloads": [{workloads.join(",")}]}
    """
}

fn amounts_json(amounts: Amounts) -> Text {
  "\"memory_mib\": {amounts.memory_mib}, \"cpu_millis\": {amounts.cpu_millis}"
}

// Short runs of keys make a move likelier than single ones would.
const every_key: List<Text> = [
  "h", "l", "j", "k", "\t", " ", "\x1b", " l ", " h ", " ll ", " hh ", " \t ", " \t ", "\t \t ",
  "u", "uu", "U", "uU", "uuUU", "d", "]", "[", "\x1b", "\x1b", "w", "a", "da",
  "x", "x", "lx", "xu", "xuuUU",
]

const take_back_keys: List<Text> = ["hx", "lx", "jx", "kx", "u"]

// Tries drawn moves without typing them, since drawn keys seldom make one depend on another.
fn pile_up_moves(edit rng: random.Rng, edit rehearsal: Rehearsal, edit state: App, tries: Size) {
  for _ in 0..tries {
    (id, to) = (rng.below(6), rng.below(4))
    from = rehearsal.last_places()[id]
    if from == to or rehearsal.cluster.workloads[id].is_pinned { continue }
    move = model.earliest(rehearsal.cluster, rehearsal.moves, id, from, to) else continue
    rehearsal.change_to(rehearsal.moves + [move])
    state.lane = to
    state.drop(id)
  }
}

// Returns what happened in one rehearsal, which ends by writing the runbook.
fn rehearse(
  seed: u64,
  phrase_count: Size,
  phrases: [Text] = every_key,
  head_start: Size = 0,
) -> List<Event> {
  var rng = random.new(seed), rehearsal = draw_start(edit rng)
  var state = screens.open_snapshot(rehearsal.snapshot_json())
  pile_up_moves(edit rng, edit rehearsal, edit state, head_start)
  var session = ui.Session.new((100, 20))
  keys = List.filled_by(phrase_count, _ => phrases[rng.below(phrases.size)]).join("") + "w"
  io.remove("runbook.txt")
  for key in keys.chars {
    (lane, selected) = (state.lane, state.selected())
    frame = screens.draw(edit session, edit state, "{key}")
    rehearsal.press(key, lane, selected, frame.text())
    rehearsal.check_badges(state.lane, frame.text())
    expect state.plan.moves == rehearsal.moves and state.draining == rehearsal.marks
  }

  rehearsal.events
}

test "the written runbook has what the keys rehearsed, in long rehearsals of every kind" {
  set_time_limit(120s)
  var events = List<Event>()
  for seed in 0..30 { events.append(rehearse(u64(seed), 80)) }
  for seed in 30..60 {
    events.append(rehearse(u64(seed), 12, take_back_keys, head_start: 24))
  }

  for kind in Event.all { expect events.count(event => event == kind) >= 20 }
}

test "and in short ones that a longer search can vary" (seed: u64) { _ = rehearse(seed, 12) }

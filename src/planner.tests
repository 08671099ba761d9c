import random
import ./checks
import ./cluster { Amounts, Apart, Cluster, Handover, Service, Workload }
import ./planner_model
import ./samples

// Eight machines that are rather full. There are few sizes, so that ties are common.
fn draw_cluster(edit rng: random.Rng) -> Cluster {
  aparts: List<Apart?> = [none, :machine, :zone, :zone]
  services = List.filled_by(5, id => Service {
    name: "s{id}",
    required: rng.below(3),
    handover: Handover.all[rng.below(2)],
    apart: aparts[rng.below(4)],
  })

  var cluster = Cluster { machines: samples.machines(8, 0), services, workloads: [] }
  for edit machine in cluster.machines {
    machine.zone = "z{rng.below(4)}"
    machine.capacity = Amounts {
      memory_mib: u32(2 + rng.below(8)),
      cpu_millis: u32(2 + rng.below(6)),
    }
  }

  for _ in 0..16 + rng.below(24) {
    cluster.workloads.push(Workload {
      name: "w{cluster.workloads.size}",
      service: rng.below(5),
      home: rng.below(8),
      needs: Amounts { memory_mib: u32(rng.below(6)), cpu_millis: u32(rng.below(5)) },
      is_pinned: rng.below(12) == 0,
    })

    if checks.breach_at_rest(cluster) is not none { _ = cluster.workloads.pop() }
  }

  cluster
}

// Returns a plan with up to three moves made by hand, and some marks.
fn draw_start(seed: u64) -> (Plan, Set<MachineId>) {
  var rng = random.new(seed), plan = Plan.new(draw_cluster(edit rng))
  for _ in 0..min(rng.below(4), plan.cluster.workloads.size) {
    id = rng.below(plan.cluster.workloads.size)
    to = rng.choice(plan.destinations(id).keys()) else continue
    if not plan.cluster.workloads[id].is_pinned { _ = plan.add(id, to) }
  }

  var marks = Set<MachineId>()
  for _ in 0..2 + rng.below(3) { marks.add(rng.below(8)) }
  (plan, marks)
}

fn checked_drain(plan: Plan, marks: Set<MachineId>) -> Outcome {
  outcome = drain(plan, marks)
  expected = planner_model.press(plan.cluster.value, marks, plan.moves)
  expect outcome.plan.moves == expected.moves and outcome.room_moves == expected.room_moves
  expect outcome.stuck.map(stuck => (stuck.workload, "{stuck.obstacle.name}")) == expected.stuck

  again = drain(outcome.plan, marks)
  expect again.plan.moves == outcome.plan.moves and again.stuck == outcome.stuck
  outcome
}

test "the moves, their waves and what's stuck are the model's, and a second press adds nothing" {
  set_time_limit(120s)
  var room_moves = 0, obstacles = List<Obstacle>()
  for seed in 0..2000 {
    (plan, marks) = draw_start(u64(seed))
    outcome = checked_drain(plan, marks)
    room_moves += outcome.room_moves
    obstacles.append(outcome.stuck.map(stuck => stuck.obstacle))
  }

  expect room_moves > 200
  for kind in Obstacle.all { expect obstacles.count(obstacle => obstacle == kind) > 100 }
}

test "and in clusters that a longer search can vary" (seed: u64) {
  (plan, marks) = draw_start(seed)
  _ = checked_drain(plan, marks)
}

// Random clusters seldom need one, so this picks them out of many more than the model has time for.
test "and where a workload has to wait for a second round" {
  set_time_limit(120s)
  var second_rounds = 0
  for seed in 0..30_000 {
    (plan, marks) = draw_start(u64(seed))
    sizes = drain(plan, marks).plan.moves[plan.moves.size..]
      .filter(move => marks.has(move.from))
      .map(move => plan.cluster.workloads[move.workload].needs)
      .map(needs => (needs.memory_mib, needs.cpu_millis))
    if sizes.reversed().is_sorted() { continue }
    _ = checked_drain(plan, marks)
    second_rounds += 1
  }

  expect second_rounds > 10
}

test "a copy that makes room for another has to leave the zone" {
  // Only m2 is large enough for w0. m3 has the most room for w1, but is in the same zone.
  var cluster = samples.one_service([0, 2], apart: :zone)
  cluster.machines = samples.machines(5, 10)
  cluster.workloads[0].needs.memory_mib = 10
  cluster.machines[3].capacity.memory_mib = 9
  cluster.machines[4].capacity.memory_mib = 2
  outcome = checked_drain(Plan.new(cluster), Set.of([0, 1]))
  expect outcome.plan.moves.map(move => (move.workload, move.to)) == [(1, 4), (0, 2)]
}

test "it goes round the skipped workloads as often as it takes" {
  // Each workload only fits in the zone that the next smaller one has to leave.
  var cluster = samples.one_service([0, 0, 0, 0], apart: :zone)
  cluster.machines = samples.machines(10, 10)
  for id in 0..4 {
    size = Amounts { memory_mib: u32(4 - id), cpu_millis: u32(1 + id) }
    cluster.workloads[id].home = 2 * id
    cluster.workloads[id].needs = size
    cluster.machines[2 * id + 3].capacity = size
  }

  outcome = checked_drain(Plan.new(cluster), Set.of([0, 1, 2, 4, 6, 8]))
  expect outcome.plan.moves.map(move => move.workload) == [3, 2, 1, 0]
}

test "with every machine marked, there's nothing to clash with" {
  plan = Plan.new(samples.one_service([0, 1], apart: :machine))
  outcome = checked_drain(plan, Set.of([0, 1, 2, 3]))
  expect outcome.stuck.map(stuck => stuck.obstacle) == [:full, :full]
}

test "there's nothing to do without marks, or without workloads" {
  expect checked_drain(Plan.new(samples.one_service([0])), Set()).plan.moves.is_empty()
  expect checked_drain(Plan.new(samples.one_service([])), Set.of([0])).stuck.is_empty()
}

test "amounts may be as large as a snapshot allows" {
  most = Amounts { memory_mib: u32.max_value(), cpu_millis: u32.max_value() }
  var cluster = samples.one_service([0, 1, 2], needs: most)
  cluster.machines = samples.machines(4, u32.max_value())
  outcome = checked_drain(Plan.new(cluster), Set.of([0, 1]))
  expect outcome.stuck == [Stuck { workload: 1, obstacle: :full }]
}

// Writes a plan out as steps for a person to follow.
import ./checks
import ./cluster { Cluster, MachineId, Resource }
import ./plan { Move, Plan }
import ./wording

const instructions = """
  This holds only while the cluster matches the snapshot that it was rehearsed on.
  Run the waves in order, and finish every step of one before you begin the next.
  The moves in a wave may run together or in any order, but each move's own two
  steps have to be taken in order. If a step fails, don't go on to the next wave.
  """

// A machine that's marked for draining, and the stage from which it stays empty.
data Goal { machine: MachineId, empty_from: Size? }

pub fn text(plan: Plan, draining: Set<MachineId>) -> Text {
  goals =
    draining.keys().sorted().map(machine => Goal { machine, empty_from: plan.empty_from(machine) })
  var sections: List<Text> = ["DRAIN RUNBOOK: {wording.plan_size(plan)}"]
  if not goals.is_empty() { sections.push(summary(plan, goals)) }
  sections.push(instructions)
  for wave in 0..plan.wave_count() {
    sections.push("WAVE {wave + 1} OF {plan.wave_count()}")
    for move in plan.moves_in(wave) { sections.push(steps(plan.cluster.value, move)) }
    sections.push(worst_case(plan, wave))
    for goal in goals.filter(each => each.empty_from == wave + 1) {
      sections.push(
        "  When this wave is over, {plan.cluster.machines[goal.machine].name} is empty."
      )
    }
  }

  "{sections.join("\n\n")}\n"
}

fn summary(plan: Plan, goals: [Goal]) -> Text {
  places = plan.final_placement()
  var lines: List<Text> = ["Machines to empty:"]
  for goal in goals {
    outcome: Text = match goal.empty_from {
      some(0) => "empty already"
      some(stage) => "empty after wave {stage}"
      none => "NOT EMPTIED, and still has {names_on(plan.cluster.value, places, goal.machine)}"
    }

    lines.push("  {plan.cluster.machines[goal.machine].name}: {outcome}")
  }

  lines.join("\n")
}

fn names_on(cluster: Cluster, places: [MachineId], machine: MachineId) -> Text {
  var names = List<Text>()
  for id, workload in cluster.workloads {
    if places[id] == machine { names.push(workload.name) }
  }

  names.join(", ")
}

fn steps(cluster: Cluster, move: Move) -> Text {
  name = cluster.workloads[move.workload].name
  start = "Start {name} on {cluster.machines[move.to].name}, and wait until it's running."
  stop = "Stop {name} on {cluster.machines[move.from].name}, and wait until it's gone."
  (first, second) = match cluster.service_of(move.workload).handover {
    :start_first => (start, stop)
    :stop_first => (stop, start)
  }

  "  Move {wording.move(cluster, move)}:\n    [ ] {first}\n    [ ] {second}"
}

// Tells the operator what to expect of each machine that fills up and each service that moves.
fn worst_case(plan: Plan, wave: Size) -> Text {
  cluster = plan.cluster.value
  moves = plan.moves_in(wave)
  (before, after) = (plan.placement(wave), plan.placement(wave + 1))
  var lines: List<Text> = ["  At worst, during this wave:"]
  for machine in Set.of(moves.map(move => move.to)) {
    memory = peak(cluster, before, after, machine, :memory)
    cpu = peak(cluster, before, after, machine, :cpu)
    lines.push("    {cluster.machines[machine].name} uses {memory} memory and {cpu} CPU")
  }

  for id in Set.of(moves.map(move => cluster.workloads[move.workload].service)) {
    service = cluster.services[id]
    running = checks.fewest_running(cluster, before, after, id)
    lines.push("    {service.name} has {running} running, with {service.required} required")
  }

  lines.join("\n")
}

fn peak(
  cluster: Cluster,
  before: [MachineId],
  after: [MachineId],
  machine: MachineId,
  resource: Resource,
) -> Text {
  used = checks.peak_use(cluster, before, after, machine, resource)
  capacity = cluster.machines[machine].capacity.of(resource)
  "{wording.amount(resource, used)} of {wording.amount(resource, capacity)}"
}

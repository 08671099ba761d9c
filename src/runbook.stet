// Writes a plan out as steps for a person to follow.
import ./checks
import ./cluster { Cluster, MachineId, Resource, ServiceId }
import ./outline { Goal, Section }
import ./plan { Move, Plan }
import ./shortages { Shortage }
import ./steps { Step, Steps }
import ./wording

const instructions = """
  This holds only while the cluster matches the snapshot that it was rehearsed on.
  Run the waves in order, and finish every step of one before you begin the next.
  The moves in a wave may run together or in any order, but each move's own two
  steps have to be taken in order. If a step fails, don't go on to the next wave.
  """

pub fn text(plan: Plan, draining: Set<MachineId>) -> Text {
  claim every move in plan.moves { result.contains(checklist(plan.cluster.value, move)) }

  paragraphs = outline.of(plan, draining).map(section => words(plan, section))
  "{paragraphs.join("\n\n")}\n"
}

fn words(plan: Plan, section: Section) -> Text {
  claim if section is :move(move) { result == checklist(plan.cluster.value, move) }
  claim if section is :heading(wave) { result.starts_with("WAVE {wave + 1} ") }

  match section {
    :title => "DRAIN RUNBOOK: {wording.plan_size(plan)}"
    :summary(goals) => summary(plan, goals)
    :below_strength(listed) => below_strength(plan.cluster.value, listed)
    :instructions => instructions
    :heading(wave) => "WAVE {wave + 1} OF {plan.wave_count()}"
    :move(move) => checklist(plan.cluster.value, move)
    :worst_case(wave) => worst_case(plan, wave)
    :emptied(id) => "  When this wave is over, {plan.cluster.machines[id].name} is empty."
  }
}

fn summary(plan: Plan, goals: [Goal]) -> Text {
  places = plan.final_placement()
  var lines: List<Text> = ["Machines to empty:"]
  for goal in goals {
    outcome: Text = match goal.empty_from {
      some(0) => "empty already"
      some(stage) => "empty after wave {stage}"
      none => "NOT EMPTIED, and still has {names_on(plan.cluster.value, places, goal.machine)}"
    }

    lines.push("  {plan.cluster.machines[goal.machine].name}: {outcome}")
  }

  lines.join("\n")
}

fn names_on(cluster: Cluster, places: [MachineId], machine: MachineId) -> Text {
  var names = List<Text>()
  for id, workload in cluster.workloads {
    if places[id] == machine { names.push(workload.name) }
  }

  names.join(", ")
}

fn below_strength(cluster: Cluster, listed: [Shortage]) -> Text {
  lines = listed.map(shortage => "  {strength(cluster, shortage.service, shortage.running)}")
  "Already below strength:\n{lines.join("\n")}"
}

fn strength(cluster: Cluster, id: ServiceId, running: Int) -> Text {
  service = cluster.services[id]
  "{service.name} has {running} running, with {service.required} required"
}

fn checklist(cluster: Cluster, move: Move) -> Text {
  // The steps are written in the order that was proved safe.
  spec order = steps.of(cluster, move)
  claim result.ends_with(
    ":\n    [ ] {instruction(cluster, order.first)}\n    [ ] {instruction(cluster, order.second)}"
  )

  Steps { first, second } = steps.of(cluster, move)
  heading = "  Move {wording.move(cluster, move)}:"
  "{heading}\n    [ ] {instruction(cluster, first)}\n    [ ] {instruction(cluster, second)}"
}

fn instruction(cluster: Cluster, step: Step) -> Text {
  claim match step {
    :start(id, at) =>
      result.starts_with("Start {cluster.workloads[id].name} on {cluster.machines[at].name},")
    :stop(id, at) =>
      result.starts_with("Stop {cluster.workloads[id].name} on {cluster.machines[at].name},")
  }

  (verb, workload, machine, outcome) = match step {
    :start(id, at) => ("Start", id, at, "running")
    :stop(id, at) => ("Stop", id, at, "gone")
  }

  name = cluster.workloads[workload].name
  "{verb} {name} on {cluster.machines[machine].name}, and wait until it's {outcome}."
}

// Tells the operator what to expect of each machine that fills up and each service that moves.
fn worst_case(plan: Plan, wave: Size) -> Text {
  cluster = plan.cluster.value
  moves = plan.moves_in(wave)
  (before, after) = (plan.placement(wave), plan.placement(wave + 1))
  var lines: List<Text> = ["  At worst, during this wave:"]
  for machine in Set.of(moves.map(move => move.to)) {
    memory = peak(cluster, before, after, machine, :memory)
    cpu = peak(cluster, before, after, machine, :cpu)
    lines.push("    {cluster.machines[machine].name} uses {memory} memory and {cpu} CPU")
  }

  for id in Set.of(moves.map(move => cluster.workloads[move.workload].service)) {
    running = checks.fewest_running(cluster, before, after, id)
    lines.push("    {strength(cluster, id, running)}")
  }

  lines.join("\n")
}

fn peak(
  cluster: Cluster,
  before: [MachineId],
  after: [MachineId],
  machine: MachineId,
  resource: Resource,
) -> Text {
  used = checks.peak_use(cluster, before, after, machine, resource)
  capacity = cluster.machines[machine].capacity.of(resource)
  "{wording.amount(resource, used)} of {wording.amount(resource, capacity)}"
}

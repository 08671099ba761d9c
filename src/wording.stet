// Words for amounts, workloads, moves and broken rules. Amounts are exact, since a rounded one
// could look as if it fits when it doesn't.
import ./checks { Breach }
import ./cluster { Cluster, Resource, WorkloadId }
import ./history { Change }
import ./plan { Move, Plan }
import ./planner { Stuck }

// Writes memory as in "1.5Gi" or "300Mi", and processor time in cores, as in "0.25".
pub fn amount(resource: Resource, units: Int) -> Text {
  match resource {
    :memory if units >= 1024 and units % 256 == 0 => "{thousandths(units / 256 * 250)}Gi"
    :memory => "{units}Mi"
    :cpu => thousandths(units)
  }
}

fn thousandths(count: Int) -> Text {
  sign = if count < 0 { "-" } else { "" }
  var text = "{sign}{count.abs() / 1000}.{(count.abs() % 1000).zero_pad(3)}"
  while text.ends_with("0") { _ = text.pop() }
  text.trim_suffix(".")
}

// Sums up the rules that a workload moves by.
pub fn workload(cluster: Cluster, id: WorkloadId) -> Text {
  service = cluster.service_of(id)
  copies = cluster.copy_count(cluster.workloads[id].service)
  handover = if service.handover is :stop_first { "* stops first" } else { " starts first" }
  strength = if copies < service.required {
    "needs {service.required}, has {copies} · already below strength"
  } else {
    "needs {service.required} of {copies} running"
  }

  apart = if service.apart is some(scope) { " · one per {scope.name}" } else { "" }
  pinned = if cluster.workloads[id].is_pinned { " · pinned" } else { "" }
  "{cluster.workloads[id].name}{handover}{pinned} · {service.name} {strength}{apart}"
}

pub fn move(cluster: Cluster, made: Move) -> Text {
  (from, to) = (cluster.machines[made.from].name, cluster.machines[made.to].name)
  "{cluster.workloads[made.workload].name} from {from} to {to}"
}

pub fn short_move(cluster: Cluster, made: Move) -> Text {
  "{cluster.workloads[made.workload].name} → {cluster.machines[made.to].name}"
}

// Returns a phrase to follow a verb such as "Undid".
pub fn change(cluster: Cluster, done: Change) -> Text {
  match done {
    :moved(made) => "{move(cluster, made)}, in wave {made.wave + 1}"
    :planned(press) => press.count.with_noun("move", "moves")
    :took_back(taken, _) => move(cluster, taken)
  }
}

pub fn plan_size(plan: Plan) -> Text {
  "{plan.moves.size.with_noun("move", "moves")} in {plan.wave_count().with_noun("wave", "waves")}"
}

// `unfinished` counts the marked machines that the plan doesn't empty.
pub fn wrote(plan: Plan, file_name: Str, unfinished: Size) -> Text {
  written = "Wrote {plan_size(plan)} to {file_name}."
  if unfinished == 0 { return written }
  "{written} {unfinished.with_noun("marked machine isn't", "marked machines aren't")} empty."
}

pub fn planned(moves: Size, room_moves: Size) -> Text {
  room = if room_moves > 0 { ", {room_moves.with_commas()} of them to make room" } else { "" }
  "Planned {moves.with_noun("move", "moves")}{room}."
}

pub fn stuck(cluster: Cluster, count: Size, first: Stuck) -> Text {
  "{count.with_commas()} stuck, first {cluster.workloads[first.workload].name}: {first.obstacle.name}."
}

pub fn cannot_take_back(cluster: Cluster, id: WorkloadId, later: Move, broken: Breach) -> Text {
  harm = "moving {move(cluster, later)} would leave {breach(cluster, broken)}"
  "Refused: without {cluster.workloads[id].name}'s move, {harm}."
}

// Returns a phrase such as "ash over capacity by 2Gi of memory", to follow "has" or "would leave".
pub fn breach(cluster: Cluster, broken: Breach) -> Text {
  match broken {
    :over_capacity(machine, resource, excess) => {
      unit = if resource is :memory { "of memory" } else { "CPU" }
      "{cluster.machines[machine].name} over capacity by {amount(resource, excess)} {unit}"
    }
    :below_strength(id, running) => {
      service = cluster.services[id]
      "{service.name} below strength, with {running} running and {service.required} required"
    }
    :too_close(workload, other) => {
      place = if cluster.service_of(workload).apart == :zone {
        "in one zone"
      } else {
        "on one machine"
      }

      "{cluster.workloads[workload].name} and {cluster.workloads[other].name} {place}"
    }
  }
}

expect amount(:memory, 0) == "0Mi" and amount(:memory, 768) == "768Mi"
expect amount(:memory, 1024) == "1Gi" and amount(:memory, 1280) == "1.25Gi"
expect amount(:memory, 1025) == "1025Mi" and amount(:memory, 102_400) == "100Gi"
expect amount(:cpu, 0) == "0" and amount(:cpu, 5) == "0.005" and amount(:cpu, 10_000) == "10"
expect amount(:cpu, -1500) == "-1.5"

// What it means for a wave to be safe. Only claims use this module.
//
// The definition looks at every moment that a wave could pass through. The code only looks at the
// worst case, and `worst_case_decides` shows that the two agree.
import ./cluster { Cluster, MachineId, Resource, ServiceId, WorkloadId }

// A copy that's starting or stopping takes up room, but doesn't count as running.
pub type CopyState = absent | starting_or_stopping | running

// A *moment* has one of these for each workload. A workload that isn't moving has no new copy.
pub data Progress { old_copy: CopyState, new_copy: CopyState }

pub spec fn is_placement(cluster: Cluster, places: [MachineId]) -> Bool {
  places.size == cluster.workloads.size
    and every id in 0..places.size { places[id] < cluster.machines.size }
}

pub spec fn homes(cluster: Cluster) -> [MachineId] {
  cluster.workloads.map(workload => workload.home)
}

// A wave takes each workload from its machine in `before` to its machine in `after`.
pub spec fn is_safe_in_any_order(
  cluster: Cluster,
  before: [MachineId],
  after: [MachineId],
) -> Bool {
  every moment: List<Progress> {
    if can_happen(cluster, before, after, moment) { keeps_rules(cluster, before, after, moment) }
  }
}

// Each move takes its own two steps in order, and nothing else holds it back.
pub spec fn can_happen(
  cluster: Cluster,
  before: [MachineId],
  after: [MachineId],
  moment: [Progress],
) -> Bool {
  moment.size == cluster.workloads.size and every id in 0..moment.size {
    if before[id] == after[id] {
      moment[id].old_copy is :running and moment[id].new_copy is :absent
    } else if cluster.services[cluster.workloads[id].service].handover is :start_first {
      moment[id].old_copy is :running or moment[id].new_copy is :running
    } else {
      moment[id].old_copy is :absent or moment[id].new_copy is :absent
    }
  }
}

pub spec fn keeps_rules(
  cluster: Cluster,
  before: [MachineId],
  after: [MachineId],
  moment: [Progress],
) -> Bool {
  (every id, machine in cluster.machines {
    used(cluster, before, after, moment, id, :memory) <= machine.capacity.memory_mib
      and used(cluster, before, after, moment, id, :cpu) <= machine.capacity.cpu_millis
  })
    and (every id in 0..cluster.services.size {
      running(cluster, moment, id) >= must_keep(cluster, id)
    })
    and (every a in 0..cluster.workloads.size {
      every b in 0..cluster.workloads.size {
        every x in 0..cluster.machines.size {
          every y in 0..cluster.machines.size {
            if has_copy(before, after, moment, a, x) and has_copy(before, after, moment, b, y) {
              not may_not_be_on(cluster, a, x, b, y)
            }
          }
        }
      }
    })
}

pub spec fn has_copy(
  before: [MachineId],
  after: [MachineId],
  moment: [Progress],
  id: Int,
  machine: Int,
) -> Bool {
  (before[id] == machine and moment[id].old_copy is not :absent)
    or (after[id] == machine and moment[id].new_copy is not :absent)
}

pub spec fn used(
  cluster: Cluster,
  before: [MachineId],
  after: [MachineId],
  moment: [Progress],
  machine: Int,
  resource: Resource,
) -> Int {
  range_list(0, cluster.workloads.size).sum(id => if has_copy(before, after, moment, id, machine) {
    need(cluster, id, resource)
  } else {
    0
  })
}

// A workload counts once, even if both of its copies are running.
pub spec fn running(cluster: Cluster, moment: [Progress], service: Int) -> Int {
  range_list(0, cluster.workloads.size)
    .sum(
      id => if cluster.workloads[id].service == service
          and (moment[id].old_copy is :running or moment[id].new_copy is :running) {
        1
      } else {
        0
      }
    )
}

// A service keeps its required number running, or if it's short, as many as it began with.
pub spec fn must_keep(cluster: Cluster, service: Int) -> Int {
  if is_short(cluster, service) {
    copies(cluster, service)
  } else {
    cluster.services[service].required
  }
}

pub spec fn is_short(cluster: Cluster, service: Int) -> Bool {
  copies(cluster, service) < cluster.services[service].required
}

pub spec fn copies(cluster: Cluster, service: Int) -> Int {
  range_list(0, cluster.workloads.size)
    .sum(id => if cluster.workloads[id].service == service { 1 } else { 0 })
}

pub spec fn need(cluster: Cluster, id: Int, resource: Resource) -> Int {
  needs = cluster.workloads[id].needs
  if resource is :memory { needs.memory_mib } else { needs.cpu_millis }
}

// Returns true if workload `a` on machine `x` would be too close to workload `b` on machine `y`.
pub spec fn may_not_be_on(cluster: Cluster, a: Int, x: Int, b: Int, y: Int) -> Bool {
  service = cluster.workloads[a].service
  a != b and cluster.workloads[b].service == service and match cluster.services[service].apart {
    none => false
    some(:machine) => x == y
    some(:zone) => cluster.machines[x].zone == cluster.machines[y].zone
  }
}

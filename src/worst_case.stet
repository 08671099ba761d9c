// The worst case of a wave, which is what the code checks, and a proof that it stands for every
// order in which the wave's moves could run. Only claims use this module.
import ./cluster { Cluster, MachineId, Resource }
import ./safety {
  Progress, can_happen, has_copy, is_placement, is_safe_in_any_order, keeps_rules, may_not_be_on,
  must_keep, need, running, used,
}

pub spec fn is_safe_at_worst(cluster: Cluster, before: [MachineId], after: [MachineId]) -> Bool {
  is_placement(cluster, before)
    and is_placement(cluster, after)
    and (every id in 0..cluster.machines.size { has_room(cluster, before, after, id) })
    and (every id in 0..cluster.services.size { has_strength(cluster, before, after, id) })
    and (every a in 0..cluster.workloads.size {
      every b in 0..cluster.workloads.size { not may_meet(cluster, before, after, a, b) }
    })
}

// The part of `is_safe_at_worst` that depends on where one workload goes.
pub spec fn is_harmless(
  cluster: Cluster,
  before: [MachineId],
  after: [MachineId],
  id: Int,
) -> Bool {
  has_room(cluster, before, after, before[id])
    and has_room(cluster, before, after, after[id])
    and has_strength(cluster, before, after, cluster.workloads[id].service)
    and every other in 0..cluster.workloads.size { not may_meet(cluster, before, after, id, other) }
}

pub spec fn has_room(
  cluster: Cluster,
  before: [MachineId],
  after: [MachineId],
  machine: Int,
) -> Bool {
  capacity = cluster.machines[machine].capacity
  count = cluster.workloads.size
  most_used(cluster, before, after, machine, :memory, count) <= capacity.memory_mib
    and most_used(cluster, before, after, machine, :cpu, count) <= capacity.cpu_millis
}

pub spec fn has_strength(
  cluster: Cluster,
  before: [MachineId],
  after: [MachineId],
  service: Int,
) -> Bool {
  least_running(cluster, before, after, service, cluster.workloads.size)
    >= must_keep(cluster, service)
}

pub spec fn may_meet(
  cluster: Cluster,
  before: [MachineId],
  after: [MachineId],
  a: Int,
  b: Int,
) -> Bool {
  may_not_be_on(cluster, a, before[a], b, before[b])
    or may_not_be_on(cluster, a, before[a], b, after[b])
    or may_not_be_on(cluster, a, after[a], b, before[b])
    or may_not_be_on(cluster, a, after[a], b, after[b])
}

// This and `least_running` cover the first `count` workloads.
pub spec fn most_used(
  cluster: Cluster,
  before: [MachineId],
  after: [MachineId],
  machine: Int,
  resource: Resource,
  count: Int,
) -> Int {
  range_list(0, count).sum(id => if before[id] == machine or after[id] == machine {
    need(cluster, id, resource)
  } else {
    0
  })
}

pub spec fn least_running(
  cluster: Cluster,
  before: [MachineId],
  after: [MachineId],
  service: Int,
  count: Int,
) -> Int {
  range_list(0, count)
    .sum(
      id => if cluster.workloads[id].service == service
          and (before[id] == after[id] or cluster.services[service].handover is :start_first) {
        1
      } else {
        0
      }
    )
}

// Two waves, from `a` to `b` and from `c` to `d`, are the same but for one workload.
pub proof fn one_workload_differs(
  cluster: Cluster,
  a: [MachineId],
  b: [MachineId],
  c: [MachineId],
  d: [MachineId],
  id: Int,
  machine: Int,
  resource: Resource,
) {
  require a.size == b.size == c.size == d.size == cluster.workloads.size, 0 <= id < a.size
  require every other in 0..a.size {
    other == id or (a[other] == c[other] and b[other] == d[other])
  }

  spec gain = if a[id] == machine or b[id] == machine { need(cluster, id, resource) } else { 0 }
  spec loss = if c[id] == machine or d[id] == machine { need(cluster, id, resource) } else { 0 }
  claim most_used(cluster, a, b, machine, resource, a.size)
    == most_used(cluster, c, d, machine, resource, a.size) + gain - loss
}

// Sending one workload another way only takes a check of that workload.
pub proof fn one_change_decides(
  cluster: Cluster,
  before: [MachineId],
  after: [MachineId],
  id: Int,
  from: MachineId,
  to: MachineId,
) {
  require is_safe_at_worst(cluster, before, after)
  require 0 <= id < cluster.workloads.size, from < cluster.machines.size, to < cluster.machines.size
  claim is_safe_at_worst(cluster, before.with_item_at(id, from), after.with_item_at(id, to))
    == is_harmless(cluster, before.with_item_at(id, from), after.with_item_at(id, to), id)
}

// What it takes for one workload to move while all is well and nothing else does.
pub proof fn lone_move_decides(cluster: Cluster, places: [MachineId], id: Int, to: MachineId) {
  require is_safe_at_worst(cluster, places, places)
  require 0 <= id < cluster.workloads.size, to < cluster.machines.size, to != places[id]

  spec after = places.with_item_at(id, to)
  spec count = cluster.workloads.size
  spec service = cluster.workloads[id].service
  claim has_room(cluster, places, after, places[id])
  claim every resource: Resource {
    most_used(cluster, places, after, to, resource, count)
      == most_used(cluster, places, places, to, resource, count) + need(cluster, id, resource)
  }

  claim has_strength(cluster, places, after, service)
    == (cluster.services[service].handover is :start_first
      or least_running(cluster, places, places, service, count)
        > cluster.services[service].required)
  claim every other in 0..count {
    may_meet(cluster, places, after, id, other)
      == may_not_be_on(cluster, id, to, other, places[other])
  }
}

// What it takes for a workload that's still during a safe wave to move in it, or to have moved
// before it, if it would meet no other copy.
pub proof fn joining_decides(
  cluster: Cluster,
  before: [MachineId],
  after: [MachineId],
  id: Int,
  to: MachineId,
) {
  require is_safe_at_worst(cluster, before, after)
  require 0 <= id < cluster.workloads.size, to < cluster.machines.size
  require before[id] == after[id], to != before[id]
  require every other in 0..cluster.workloads.size {
    not may_not_be_on(cluster, id, to, other, before[other])
      and not may_not_be_on(cluster, id, to, other, after[other])
  }

  spec count = cluster.workloads.size
  spec service = cluster.workloads[id].service
  spec early = before.with_item_at(id, to)
  spec moved = after.with_item_at(id, to)
  spec capacity = cluster.machines[to].capacity
  spec fits = most_used(cluster, before, after, to, :memory, count) + need(cluster, id, :memory)
      <= capacity.memory_mib
    and most_used(cluster, before, after, to, :cpu, count) + need(cluster, id, :cpu)
      <= capacity.cpu_millis
  spec is_spare = cluster.services[service].handover is :start_first
    or least_running(cluster, before, after, service, count) > cluster.services[service].required
  claim is_harmless(cluster, early, moved, id) == fits
  claim is_harmless(cluster, before, moved, id) == (fits and is_spare)

  prove every resource: Resource {
    most_used(cluster, before, moved, to, resource, count)
      == most_used(cluster, before, after, to, resource, count) + need(cluster, id, resource)
  }

  prove every resource: Resource {
    most_used(cluster, early, moved, to, resource, count)
      == most_used(cluster, before, moved, to, resource, count)
  }

  prove has_room(cluster, before, moved, before[id])
  prove has_strength(cluster, early, moved, service)
  prove least_running(cluster, before, after, service, count) <= safety.copies(cluster, service)
  prove has_strength(cluster, before, moved, service) == is_spare
}

pub proof fn worst_case_decides(cluster: Cluster, before: [MachineId], after: [MachineId]) {
  require is_placement(cluster, before), is_placement(cluster, after)
  claim is_safe_at_worst(cluster, before, after) == is_safe_in_any_order(cluster, before, after)

  if is_safe_in_any_order(cluster, before, after) {
    prove every id in 0..cluster.machines.size { has_room(cluster, before, after, id) } by {
      machine_can_peak(cluster, before, after, id)
    }

    prove every id in 0..cluster.services.size { has_strength(cluster, before, after, id) } by {
      all_can_be_midway(cluster, before, after, id)
    }

    prove every a in 0..cluster.workloads.size {
      every b in 0..cluster.workloads.size { not may_meet(cluster, before, after, a, b) }
    } by {
      pair_can_meet(cluster, before, after, a, before[a], b, before[b])
      pair_can_meet(cluster, before, after, a, before[a], b, after[b])
      pair_can_meet(cluster, before, after, a, after[a], b, before[b])
      pair_can_meet(cluster, before, after, a, after[a], b, after[b])
    }
  }
}

// Each of the next three lemmas builds a moment at which one part of the worst case comes about.

const waiting = Progress { old_copy: :running, new_copy: :absent }
const done = Progress { old_copy: :absent, new_copy: :running }
const down = Progress { old_copy: :absent, new_copy: :absent }

// Everything has arrived on the machine, and nothing has left it.
proof fn machine_can_peak(cluster: Cluster, before: [MachineId], after: [MachineId], machine: Int) {
  require is_placement(cluster, before), is_placement(cluster, after)
  require is_safe_in_any_order(cluster, before, after), 0 <= machine < cluster.machines.size
  claim has_room(cluster, before, after, machine)

  count = cluster.workloads.size
  moment = range_list(0, count)
    .map(id => if before[id] != machine and after[id] == machine { done } else { waiting })
  prove can_happen(cluster, before, after, moment)
  prove used(cluster, before, after, moment, machine, :memory)
    == most_used(cluster, before, after, machine, :memory, count)
  prove used(cluster, before, after, moment, machine, :cpu)
    == most_used(cluster, before, after, machine, :cpu, count)
}

// Everything that stops first has stopped, and nothing has started.
proof fn all_can_be_midway(
  cluster: Cluster,
  before: [MachineId],
  after: [MachineId],
  service: Int,
) {
  require is_placement(cluster, before), is_placement(cluster, after)
  require is_safe_in_any_order(cluster, before, after), 0 <= service < cluster.services.size
  claim has_strength(cluster, before, after, service)

  count = cluster.workloads.size
  moment = range_list(0, count)
    .map(
      id => if before[id] != after[id]
          and cluster.services[cluster.workloads[id].service].handover is :stop_first {
        down
      } else {
        waiting
      }
    )
  prove can_happen(cluster, before, after, moment)
}

// Workload `a` is on machine `x`, and `b` is on `y`.
proof fn pair_can_meet(
  cluster: Cluster,
  before: [MachineId],
  after: [MachineId],
  a: Int,
  x: Int,
  b: Int,
  y: Int,
) {
  require is_placement(cluster, before), is_placement(cluster, after)
  require is_safe_in_any_order(cluster, before, after)
  require 0 <= a < cluster.workloads.size, x == before[a] or x == after[a]
  require 0 <= b < cluster.workloads.size, y == before[b] or y == after[b]
  claim not may_not_be_on(cluster, a, x, b, y)

  if a != b {
    moment = range_list(0, cluster.workloads.size)
      .map(id => if (id == a and x != before[a]) or (id == b and y != before[b]) {
        done
      } else {
        waiting
      })

    prove can_happen(cluster, before, after, moment)
  }
}

// Finds what could go wrong during a wave.
//
// A wave is given as the placements `before` and `after` it. Its moves don't wait for each other,
// so the checks take the worst case: a workload that moves is on both of its machines, and if it
// stops first, it isn't running.
import ./cluster { Cluster, MachineId, Resource, ServiceId, WorkloadId }
import ./reasons { is_true_at_worst, is_true_of_snapshot }
import ./safety { homes, is_placement, may_not_be_on }
import ./spots { Spot, is_same_spot, spot_on }
import ./worst_case {
  has_room, has_strength, is_harmless, is_safe_at_worst, least_running, may_meet, most_used,
}

pub type Breach =
  | over_capacity(machine: MachineId, resource: Resource, excess: Int)
  | below_strength(service: ServiceId, running: Int)
  | too_close(workload: WorkloadId, other: WorkloadId)

// Returns the most of a resource that a machine can have in use during a wave.
pub fn peak_use(
  cluster: Cluster,
  before: [MachineId],
  after: [MachineId],
  machine: MachineId,
  resource: Resource,
) -> Int {
  claim result == most_used(cluster, before, after, machine, resource, cluster.workloads.size)

  var total = 0
  for id in 0..cluster.workloads.size {
    if before[id] == machine or after[id] == machine {
      total += cluster.workloads[id].needs.of(resource)
    }
  }

  total
}

// Returns the fewest of a service's workloads that can be running during a wave.
pub fn fewest_running(
  cluster: Cluster,
  before: [MachineId],
  after: [MachineId],
  service: ServiceId,
) -> Int {
  claim result == least_running(cluster, before, after, service, cluster.workloads.size)

  stops_first = cluster.services[service].handover is :stop_first
  var running = 0
  for id in 0..cluster.workloads.size {
    if cluster.workloads[id].service != service { continue }
    if before[id] == after[id] or not stops_first { running += 1 }
  }

  running
}

// Returns a rule that `workload` helps to break during a wave. If the wave is safe with this
// workload going somewhere else, nothing more needs to be checked.
pub fn breach_by(
  cluster: Cluster,
  before: [MachineId],
  after: [MachineId],
  workload: WorkloadId,
) -> Breach? {
  proved require is_placement(cluster, before) and is_placement(cluster, after)
  claim (result is none) == is_harmless(cluster, before, after, workload)
  claim if result is some(breach) { is_true_at_worst(cluster, before, after, breach) }
  claim if result is some(:too_close(one, _)) { one == workload }

  shortfall(cluster, before, after, cluster.workloads[workload].service)
    else clash(cluster, before, after, workload)
    else overload(cluster, before, after, after[workload])
    else overload(cluster, before, after, before[workload])
}

fn shortfall(
  cluster: Cluster,
  before: [MachineId],
  after: [MachineId],
  service: ServiceId,
) -> Breach? {
  claim (result is none) == has_strength(cluster, before, after, service)
  claim if result is some(breach) { is_true_at_worst(cluster, before, after, breach) }

  running = fewest_running(cluster, before, after, service)
  if running >= cluster.services[service].required { return none }

  // A service that was short to begin with is no worse off while all of its copies run.
  if running == cluster.copy_count(service) { return none }
  :below_strength(service, running)
}

fn clash(
  cluster: Cluster,
  before: [MachineId],
  after: [MachineId],
  workload: WorkloadId,
) -> Breach? {
  proved require is_placement(cluster, before) and is_placement(cluster, after)
  claim (result is none) == every other in 0..cluster.workloads.size {
    not may_meet(cluster, before, after, workload, other)
  }

  claim if result is some(breach) { is_true_at_worst(cluster, before, after, breach) }

  service = cluster.workloads[workload].service
  for other in 0..cluster.workloads.size {
    if other == workload or cluster.workloads[other].service != service { continue }
    if is_same_spot(cluster, service, before[workload], before[other])
        or is_same_spot(cluster, service, before[workload], after[other])
        or is_same_spot(cluster, service, after[workload], before[other])
        or is_same_spot(cluster, service, after[workload], after[other]) {
      return :too_close(workload, other)
    }
  }

  none
}

fn overload(
  cluster: Cluster,
  before: [MachineId],
  after: [MachineId],
  machine: MachineId,
) -> Breach? {
  claim (result is none) == has_room(cluster, before, after, machine)
  claim if result is some(breach) { is_true_at_worst(cluster, before, after, breach) }

  capacity = cluster.machines[machine].capacity
  memory = peak_use(cluster, before, after, machine, :memory) - capacity.memory_mib
  if memory > 0 { return :over_capacity(machine, :memory, memory) }

  cpu = peak_use(cluster, before, after, machine, :cpu) - capacity.cpu_millis
  if cpu > 0 { return :over_capacity(machine, :cpu, cpu) }
  none
}

// Returns a rule that the cluster breaks before anything has moved. Calling `breach_by` for each
// workload would take quadratic time.
pub fn breach_at_rest(cluster: Cluster) -> Breach? {
  claim (result is none) == is_safe_at_worst(cluster, homes(cluster), homes(cluster))
  claim if result is some(breach) { is_true_of_snapshot(cluster, breach) }

  overload_at_rest(cluster, :memory)
    else overload_at_rest(cluster, :cpu)
    else clash_at_rest(cluster)
}

fn overload_at_rest(cluster: Cluster, resource: Resource) -> Breach? {
  claim (result is none) == every id, machine in cluster.machines {
    most_used(cluster, homes(cluster), homes(cluster), id, resource, cluster.workloads.size)
      <= machine.capacity.of(resource)
  }

  claim if result is some(breach) { is_true_of_snapshot(cluster, breach) }

  used = loads(cluster, cluster.homes(), resource)
  for id, machine in cluster.machines {
    excess = used[id] - machine.capacity.of(resource)
    if excess > 0 { return :over_capacity(id, resource, excess) }
  }

  none
}

// Returns how much of a resource each machine has in use while nothing moves.
pub fn loads(cluster: Cluster, places: [MachineId], resource: Resource) -> List<Int> {
  proved require is_placement(cluster, places)
  claim result.size == cluster.machines.size
  claim every machine in 0..result.size {
    result[machine] == most_used(cluster, places, places, machine, resource, cluster.workloads.size)
  }

  var used = List.filled(cluster.machines.size, 0)
  for id in 0..cluster.workloads.size {
    invariant every machine in 0..used.size {
      used[machine] == most_used(cluster, places, places, machine, resource, id)
    }

    used[places[id]] += cluster.workloads[id].needs.of(resource)
  }

  used
}

fn home_spot(cluster: Cluster, id: WorkloadId) -> Spot? {
  spot_on(cluster, cluster.workloads[id].service, cluster.workloads[id].home)
}

fn clash_at_rest(cluster: Cluster) -> Breach? {
  claim (result is none) == every a in 0..cluster.workloads.size {
    every b in 0..cluster.workloads.size {
      not may_meet(cluster, homes(cluster), homes(cluster), a, b)
    }
  }

  claim if result is some(breach) { is_true_of_snapshot(cluster, breach) }

  var holders = Map<Spot, WorkloadId>()
  for id in 0..cluster.workloads.size {
    invariant every held, holder in holders { holder < id and home_spot(cluster, holder) == held }
    invariant every earlier in 0..id {
      if home_spot(cluster, earlier) is some(held) { holders.get(held) == earlier }
    }

    spot = home_spot(cluster, id) else continue
    if holders.get(spot) is some(other) { return :too_close(id, other) }
    holders[spot] = id
  }

  none
}

// Returns the machines that a workload could move to while the others stay in `places`. Calling
// `breach_by` for each machine would take quadratic time.
pub fn destinations(cluster: Cluster, places: [MachineId], workload: WorkloadId) -> Set<MachineId> {
  proved require is_safe_at_worst(cluster, places, places) and workload < cluster.workloads.size
  claim every to in 0..cluster.machines.size {
    result.has(to)
      == (to != places[workload]
        and is_harmless(cluster, places, places.with_item_at(workload, to), workload))
  }

  (service, needs) = (cluster.workloads[workload].service, cluster.workloads[workload].needs)
  can_leave = cluster.services[service].handover is :start_first
    or fewest_running(cluster, places, places, service) > cluster.services[service].required
  (memory, cpu) = (loads(cluster, places, :memory), loads(cluster, places, :cpu))
  held = spots_of_rivals(cluster, places, workload)
  var found = Set<MachineId>()
  for to, machine in cluster.machines {
    invariant every tried in 0..cluster.machines.size {
      found.has(tried)
        == (tried < to
          and tried != places[workload]
          and is_harmless(cluster, places, places.with_item_at(workload, tried), workload))
    }

    fits = memory[to] + needs.memory_mib <= machine.capacity.memory_mib
      and cpu[to] + needs.cpu_millis <= machine.capacity.cpu_millis
    is_held = spot_on(cluster, service, to) is some(spot) and held.has(spot)
    if to == places[workload] { continue }
    proof worst_case.lone_move_decides(cluster, places, workload, to)
    prove is_held == any other in 0..cluster.workloads.size {
      may_not_be_on(cluster, workload, to, other, places[other])
    }

    prove (can_leave and fits and not is_held)
      == is_harmless(cluster, places, places.with_item_at(workload, to), workload)
    if can_leave and fits and not is_held { found.add(to) }
  }

  found
}

// Returns the spots that a workload's rivals hold.
fn spots_of_rivals(cluster: Cluster, places: [MachineId], workload: WorkloadId) -> Set<Spot> {
  proved require is_placement(cluster, places) and workload < cluster.workloads.size
  spec own = cluster.workloads[workload].service
  claim every spot: Spot {
    result.has(spot) == any other in 0..cluster.workloads.size {
      other != workload
        and cluster.workloads[other].service == own
        and spot_on(cluster, own, places[other]) == spot
    }
  }

  service = cluster.workloads[workload].service
  var held = Set<Spot>()
  for other in 0..cluster.workloads.size {
    if other == workload or cluster.workloads[other].service != service { continue }
    if spot_on(cluster, service, places[other]) is some(spot) { held.add(spot) }
  }

  held
}

// Finds an unmarked machine for a workload, once every wave is over.
//
// The planner may ask about every workload between two moves, and `Plan.destinations` would read
// the whole cluster each time. A survey only proposes, and `Plan.add` still decides.
import ./checks
import ./cluster { Apart, Cluster, MachineId, WorkloadId }
import ./drain_rules { can_go, free_on, has_nowhere, is_confined, is_movable, stays_in_zone }
import ./plan { Plan }
import ./safety { is_placement, may_not_be_on }
import ./spots { is_same_spot }

data Room { memory_mib: Int, cpu_millis: Int }

// Stands for one of a service's spots, so that a search can index a list by it. It's the id of the
// spot's machine, or of the first machine in its zone.
pub type SpotNumber = MachineId

// For one workload, the rival that holds each spot, if any does.
pub data Rivals { by_spot: List<WorkloadId?> }

// For one machine, the copy of each service that holds the spot there, if any does.
pub data Holders { by_service: List<WorkloadId?> }

pub type Survey {
  pub readonly cluster: Frozen<Cluster>,
  pub readonly places: List<MachineId>,
  pub readonly draining: Set<MachineId>,
  unmarked: List<MachineId>,
  free: List<Room>,
  // Each machine's zone.
  zones: List<SpotNumber>,
  // Each service's workloads.
  copies: List<List<WorkloadId>>,
}
  claim is_placement(@cluster.value, @places)
  claim every machine in @unmarked {
    machine < @cluster.machines.size and not @draining.has(machine)
  }
  claim every machine in 0..@cluster.machines.size {
    @draining.has(machine) or @unmarked.has(machine)
  }
  claim is_free_room(@cluster.value, @places, @free)
  claim are_zones(@cluster.value, @zones)
  claim are_copies(@cluster.value, @copies)

spec fn is_free_room(cluster: Cluster, places: [MachineId], free: [Room]) -> Bool {
  free.size == cluster.machines.size and every machine in 0..free.size {
    free[machine].memory_mib == free_on(cluster, places, machine, :memory)
      and free[machine].cpu_millis == free_on(cluster, places, machine, :cpu)
  }
}

spec fn are_zones(cluster: Cluster, zones: [MachineId]) -> Bool {
  zones.size == cluster.machines.size and every machine, first in zones {
    first < zones.size and cluster.machines[first].zone == cluster.machines[machine].zone
  }
}

spec fn are_copies(cluster: Cluster, lists: [List<WorkloadId>]) -> Bool {
  lists.size == cluster.services.size and every service, list in lists {
    list.size == safety.copies(cluster, service) and every id in list {
      id < cluster.workloads.size and cluster.workloads[id].service == service
    }
  }
}

// Why a workload can't go to any unmarked machine.
pub type Obstacle = pinned | needed | clash | full

pub fn Survey.new(plan: Plan, draining: Set<MachineId>) -> Survey {
  claim identical(result.cluster, plan.cluster) and identical(result.draining, draining)
  claim result.places == plan.final_placement()

  cluster = plan.cluster.value
  places = plan.final_placement()
  Survey {
    cluster: plan.cluster,
    draining,
    unmarked: List
      .filled_by(cluster.machines.size, id => Size(id))
      .filter(id => not draining.has(id)),
    free: free_room(cluster, places),
    places,
    zones: zones_of(cluster),
    copies: copies_of(cluster),
  }
}

fn free_room(cluster: Cluster, places: [MachineId]) -> List<Room> {
  proved require is_placement(cluster, places)
  claim is_free_room(cluster, places, result)

  (memory, cpu) = (checks.loads(cluster, places, :memory), checks.loads(cluster, places, :cpu))
  List.filled_by(cluster.machines.size, id => Room {
    memory_mib: cluster.machines[id].capacity.memory_mib - memory[id],
    cpu_millis: cluster.machines[id].capacity.cpu_millis - cpu[id],
  })
}

fn zones_of(cluster: Cluster) -> List<SpotNumber> {
  claim are_zones(cluster, result)

  var firsts = Map<Text?, MachineId>(), zones = List<SpotNumber>()
  for id, machine in cluster.machines {
    invariant every zone, first in firsts { first < id and cluster.machines[first].zone == zone }

    zones.push(firsts.get_or_insert(machine.zone, id))
  }

  zones
}

fn copies_of(cluster: Cluster) -> List<List<WorkloadId>> {
  claim are_copies(cluster, result)

  var lists = List.filled(cluster.services.size, List<WorkloadId>())
  for id, workload in cluster.workloads {
    invariant every service, list in lists {
      list.size == cluster.workloads[..id].count(earlier => earlier.service == service)
    }

    invariant every service, list in lists {
      every earlier in list {
        earlier < id and cluster.workloads[earlier].service == service
      }
    }

    lists[workload.service].push(id)
  }

  lists
}

// Keeps up with a move that the plan has accepted.
pub fn Survey.record(edit self, id: WorkloadId, to: MachineId) {
  require to < @cluster.machines.size
  claim @places == (old @places).with_item_at(id, to)
  claim identical(@cluster, old @cluster) and identical(@draining, old @draining)

  @places[id] = to
  @free = free_room(@cluster.value, @places)
}

pub fn Survey.can_leave(self, id: WorkloadId) -> Bool {
  claim result == is_movable(@cluster.value, id)

  workload = @cluster.workloads[id]
  service = @cluster.service_of(id)
  not workload.is_pinned
    and (service.handover is :start_first or @copies[workload.service].size > service.required)
}

pub fn Survey.are_kept_apart(self, id: WorkloadId, other: WorkloadId) -> Bool {
  @cluster.workloads[id].service == @cluster.workloads[other].service
    and @cluster.service_of(id).apart is not none
}

pub fn Survey.fits(self, id: WorkloadId, machine: MachineId) -> Bool {
  (needs, free) = (@cluster.workloads[id].needs, @free[machine])
  needs.memory_mib <= free.memory_mib and needs.cpu_millis <= free.cpu_millis
}

// Returns true if a workload would fit on another's machine, once that one had left.
pub fn Survey.could_replace(self, id: WorkloadId, other: WorkloadId) -> Bool {
  (needs, freed) = (@cluster.workloads[id].needs, @cluster.workloads[other].needs)
  free = @free[@places[other]]
  needs.memory_mib <= free.memory_mib + freed.memory_mib
    and needs.cpu_millis <= free.cpu_millis + freed.cpu_millis
}

// A service that isn't kept apart has no spots, but it has no rivals either, so any number will do.
pub fn Survey.spot_number(self, apart: Apart?, machine: MachineId) -> SpotNumber {
  if apart == :zone { @zones[machine] } else { machine }
}

pub fn Survey.rivals(self, id: WorkloadId) -> Rivals {
  claim result.by_spot.size == @cluster.machines.size
  claim @are_rivals(id, result.by_spot)

  var rivals = Rivals { by_spot: List.filled(@cluster.machines.size, none) }
  apart = @cluster.service_of(id).apart else return rivals
  for other in @copies[@cluster.workloads[id].service] {
    if other != id { rivals.by_spot[@spot_number(apart, @places[other])] = other }
  }

  rivals
}

spec fn Survey.are_rivals(self, id: Int, rivals: [WorkloadId?]) -> Bool {
  every spot, rival in rivals {
    if rival is some(other) {
      other < @places.size and may_not_be_on(@cluster.value, id, spot, other, @places[other])
    }
  }
}

pub fn Survey.holders(self, machine: MachineId) -> Holders {
  require machine < @cluster.machines.size
  claim result.by_service.size == @cluster.services.size
  claim every service, holder in result.by_service {
    if holder is some(id) {
      id < @places.size
        and @cluster.workloads[id].service == service
        and is_same_spot(@cluster.value, service, machine, @places[id])
    }
  }

  var holders = Holders { by_service: List.filled(@cluster.services.size, none) }
  for id, place in @places {
    apart = @cluster.service_of(id).apart else continue
    if @spot_number(apart, place) == @spot_number(apart, machine) {
      holders.by_service[@cluster.workloads[id].service] = id
    }
  }

  holders
}

// Returns the first of the machines with the most free memory, among the unmarked ones that would
// accept a workload. If it has to leave its spot, the rest of its own zone won't do.
pub fn Survey.roomiest(self, id: WorkloadId, leaves_spot: Bool = false) -> MachineId? {
  claim if result is some(to) { not @draining.has(to) }
  claim if result is none and not leaves_spot {
    has_nowhere(@cluster.value, @places, @draining, id)
  }

  claim if result is none { is_confined(@cluster.value, @places, @draining, id) }

  if not @can_leave(id) { return none }
  (from, needs) = (@places[id], @cluster.workloads[id].needs)
  apart = @cluster.service_of(id).apart
  (rivals, own_spot) = (@rivals(id), @spot_number(apart, from))

  // A machine has to have room for the workload, and then more free memory than the best so far.
  var best: MachineId? = none, least_memory = Int(needs.memory_mib)
  for at, to in @unmarked {
    invariant if best is some(found) {
      not @draining.has(found)
    } else {
      least_memory == needs.memory_mib
    }

    invariant if best is none {
      every tried in @unmarked[..at] {
        not can_go(@cluster.value, @places, id, tried)
          or (leaves_spot and stays_in_zone(@cluster.value, @places, id, tried))
      }
    }

    free = @free[to]
    if free.memory_mib < least_memory or free.cpu_millis < needs.cpu_millis { continue }
    spot = @spot_number(apart, to)
    if rivals.by_spot[spot] is not none { continue }
    if to == from or (leaves_spot and spot == own_spot) { continue }
    (best, least_memory) = (to, free.memory_mib + 1)
  }

  best
}

// Returns the first reason that's true of a workload that's stuck.
pub fn Survey.obstacle(self, id: WorkloadId) -> Obstacle {
  if @cluster.workloads[id].is_pinned { return :pinned }
  if not @can_leave(id) { return :needed }
  rivals = @rivals(id)
  is_shut_out =
    @unmarked.all(to => rivals.by_spot[@spot_number(@cluster.service_of(id).apart, to)] is not none)
  if is_shut_out and not @unmarked.is_empty() { :clash } else { :full }
}

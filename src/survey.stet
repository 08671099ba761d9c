// Finds an unmarked machine for a workload, once every wave is over.
//
// The planner may ask about every workload between two moves, and `Plan.destinations` would read
// the whole cluster each time. A survey only proposes, and `Plan.add` still decides.
import ./checks
import ./cluster { Apart, Cluster, MachineId, WorkloadId }
import ./plan { Plan }
import ./safety { is_placement }

data Room { memory_mib: Int, cpu_millis: Int }

pub type Survey {
  pub readonly cluster: Frozen<Cluster>,
  pub readonly unmarked: List<MachineId>,
  pub readonly places: List<MachineId>,
  free: List<Room>,
  // For each machine, the first that's in the same zone. That's quicker to compare than a name.
  zones: List<MachineId>,
  // Each service's workloads.
  copies: List<List<WorkloadId>>,
}
  claim is_placement(@cluster.value, @places)

// Why a workload can't go to any unmarked machine.
pub type Obstacle = pinned | needed | clash | full

pub fn Survey.new(plan: Plan, draining: Set<MachineId>) -> Survey {
  cluster = plan.cluster.value
  places = plan.final_placement()
  Survey {
    cluster: plan.cluster,
    unmarked: List
      .filled_by(cluster.machines.size, id => Size(id))
      .filter(id => not draining.has(id)),
    free: free_room(cluster, places),
    places,
    zones: zones_of(cluster),
    copies: copies_of(cluster),
  }
}

fn free_room(cluster: Cluster, places: [MachineId]) -> List<Room> {
  proved require is_placement(cluster, places)

  (memory, cpu) = (checks.loads(cluster, places, :memory), checks.loads(cluster, places, :cpu))
  List.filled_by(cluster.machines.size, id => Room {
    memory_mib: cluster.machines[id].capacity.memory_mib - memory[id],
    cpu_millis: cluster.machines[id].capacity.cpu_millis - cpu[id],
  })
}

fn zones_of(cluster: Cluster) -> List<MachineId> {
  var firsts = Map<Text?, MachineId>(), zones = List<MachineId>()
  for id, machine in cluster.machines { zones.push(firsts.get_or_insert(machine.zone, id)) }
  zones
}

fn copies_of(cluster: Cluster) -> List<List<WorkloadId>> {
  var lists = List.filled(cluster.services.size, List<WorkloadId>())
  for id, workload in cluster.workloads { lists[workload.service].push(id) }
  lists
}

// Keeps up with a move that the plan has accepted.
pub fn Survey.record(edit self, id: WorkloadId, to: MachineId) {
  require to < @cluster.machines.size

  @places[id] = to
  @free = free_room(@cluster.value, @places)
}

pub fn Survey.can_leave(self, id: WorkloadId) -> Bool {
  workload = @cluster.workloads[id]
  service = @cluster.service_of(id)
  not workload.is_pinned
    and (service.handover is :start_first or @copies[workload.service].size > service.required)
}

pub fn Survey.are_kept_apart(self, id: WorkloadId, other: WorkloadId) -> Bool {
  @cluster.workloads[id].service == @cluster.workloads[other].service
    and @cluster.service_of(id).apart is not none
}

pub fn Survey.fits(self, id: WorkloadId, machine: MachineId) -> Bool {
  (needs, free) = (@cluster.workloads[id].needs, @free[machine])
  needs.memory_mib <= free.memory_mib and needs.cpu_millis <= free.cpu_millis
}

// Returns true if a workload would fit on another's machine, once that one had left.
pub fn Survey.could_replace(self, id: WorkloadId, other: WorkloadId) -> Bool {
  (needs, freed) = (@cluster.workloads[id].needs, @cluster.workloads[other].needs)
  free = @free[@places[other]]
  needs.memory_mib <= free.memory_mib + freed.memory_mib
    and needs.cpu_millis <= free.cpu_millis + freed.cpu_millis
}

// Machines that are too close for two copies of a service have the same *spot*.
pub fn Survey.spot(self, apart: Apart?, machine: MachineId) -> MachineId {
  if apart == :zone { @zones[machine] } else { machine }
}

// Returns the other copy, if there is one, that keeps a workload out of each spot.
pub fn Survey.rivals(self, id: WorkloadId) -> List<WorkloadId?> {
  var rivals: List<WorkloadId?> = List.filled(@cluster.machines.size, none)
  apart = @cluster.service_of(id).apart else return rivals
  for other in @copies[@cluster.workloads[id].service] {
    if other != id { rivals[@spot(apart, @places[other])] = other }
  }

  rivals
}

// Returns the first of the machines with the most free memory, among the unmarked ones that would
// accept a workload. If it has to leave its spot, the rest of its own zone won't do.
pub fn Survey.roomiest(self, id: WorkloadId, leaves_spot: Bool = false) -> MachineId? {
  if not @can_leave(id) { return none }
  (from, needs) = (@places[id], @cluster.workloads[id].needs)
  apart = @cluster.service_of(id).apart
  var rivals = @rivals(id), best: MachineId? = none, most_free = Int(needs.memory_mib) - 1
  if leaves_spot { rivals[@spot(apart, from)] = id }
  for to in @unmarked {
    free = @free[to]
    if free.memory_mib <= most_free or free.cpu_millis < needs.cpu_millis { continue }
    if rivals[@spot(apart, to)] is none and to != from { (best, most_free) = (to, free.memory_mib) }
  }

  best
}

// Returns the first reason that's true of a workload that's stuck.
pub fn Survey.obstacle(self, id: WorkloadId) -> Obstacle {
  if @cluster.workloads[id].is_pinned { return :pinned }
  if not @can_leave(id) { return :needed }
  rivals = @rivals(id)
  is_shut_out = @unmarked.all(to => rivals[@spot(@cluster.service_of(id).apart, to)] is not none)
  if is_shut_out and not @unmarked.is_empty() { :clash } else { :full }
}

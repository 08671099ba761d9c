// Finds an unmarked machine for a workload, once every wave is over.
//
// The planner may ask about every workload between two moves, and `Plan.destinations` would read
// the whole cluster each time. A survey only proposes, and `Plan.add` still decides.
import ./checks
import ./cluster { Amounts, Cluster, MachineId, WorkloadId }
import ./plan { Plan }

pub type Survey {
  pub readonly cluster: Frozen<Cluster>,
  pub readonly unmarked: List<MachineId>,
  pub readonly places: List<MachineId>,
  // What each machine has in use.
  memory: List<Int>,
  cpu: List<Int>,
  // For each machine, the first that's in the same zone. That's quicker to compare than a name.
  zones: List<MachineId>,
  // Each service's workloads.
  copies: List<List<WorkloadId>>,
}

// Why a workload can't go to any unmarked machine.
pub type Obstacle = pinned | needed | clash | full

const nothing_freed = Amounts { memory_mib: 0, cpu_millis: 0 }

pub fn Survey.new(plan: Plan, draining: Set<MachineId>) -> Survey {
  cluster = plan.cluster.value
  places = plan.final_placement()
  Survey {
    cluster: plan.cluster,
    unmarked: List
      .filled_by(cluster.machines.size, id => Size(id))
      .filter(id => not draining.has(id)),
    memory: checks.loads(cluster, places, :memory),
    cpu: checks.loads(cluster, places, :cpu),
    places,
    zones: zones_of(cluster),
    copies: copies_of(cluster),
  }
}

fn zones_of(cluster: Cluster) -> List<MachineId> {
  var firsts = Map<Text?, MachineId>(), zones = List<MachineId>()
  for id, machine in cluster.machines { zones.push(firsts.get_or_insert(machine.zone, id)) }
  zones
}

fn copies_of(cluster: Cluster) -> List<List<WorkloadId>> {
  var lists = List.filled(cluster.services.size, List<WorkloadId>())
  for id, workload in cluster.workloads { lists[workload.service].push(id) }
  lists
}

// Keeps up with a move that the plan has accepted.
pub fn Survey.record(edit self, id: WorkloadId, to: MachineId) {
  @places[id] = to
  @memory = checks.loads(@cluster.value, @places, :memory)
  @cpu = checks.loads(@cluster.value, @places, :cpu)
}

pub fn Survey.can_leave(self, id: WorkloadId) -> Bool {
  workload = @cluster.workloads[id]
  service = @cluster.service_of(id)
  not workload.is_pinned
    and (service.handover is :start_first or @copies[workload.service].size > service.required)
}

// Returns true if a machine would have room for a workload, once `freed` had left it.
pub fn Survey.fits(self, id: WorkloadId, machine: MachineId, freed: Amounts) -> Bool {
  (needs, capacity) = (@cluster.workloads[id].needs, @cluster.machines[machine].capacity)
  @memory[machine] - freed.memory_mib + needs.memory_mib <= capacity.memory_mib
    and @cpu[machine] - freed.cpu_millis + needs.cpu_millis <= capacity.cpu_millis
}

// If a workload is kept apart, the machines that are too close to each other have one *spot*.
pub fn Survey.spot(self, id: WorkloadId, machine: MachineId) -> MachineId {
  if @cluster.service_of(id).apart == :zone { @zones[machine] } else { machine }
}

// Returns the other copy, if there is one, that keeps a workload out of each spot.
pub fn Survey.rivals(self, id: WorkloadId) -> List<WorkloadId?> {
  var rivals: List<WorkloadId?> = List.filled(@cluster.machines.size, none)
  if @cluster.service_of(id).apart is none { return rivals }
  for other in @copies[@cluster.workloads[id].service] {
    if other != id { rivals[@spot(id, @places[other])] = other }
  }

  rivals
}

// Returns the first of the machines with the most free memory, among the unmarked ones that would
// accept a workload and that `suits` allows.
pub fn Survey.roomiest(self, id: WorkloadId, suits: fn(MachineId) -> Bool) -> MachineId? {
  if not @can_leave(id) { return none }
  rivals = @rivals(id)
  var best: MachineId? = none, most_free = 0
  for to in @unmarked {
    if to == @places[id] or not @fits(id, to, nothing_freed) { continue }
    if rivals[@spot(id, to)] is not none or not suits(to) { continue }
    free = @cluster.machines[to].capacity.memory_mib - @memory[to]
    if best is none or free > most_free { (best, most_free) = (to, free) }
  }

  best
}

// Returns the first reason that's true of a workload that's stuck.
pub fn Survey.obstacle(self, id: WorkloadId) -> Obstacle {
  if @cluster.workloads[id].is_pinned { return :pinned }
  if not @can_leave(id) { return :needed }
  rivals = @rivals(id)
  is_shut_out = @unmarked.all(to => rivals[@spot(id, to)] is not none)
  if is_shut_out and not @unmarked.is_empty() { :clash } else { :full }
}

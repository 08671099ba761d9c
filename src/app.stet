// The state of the interface, and what the operator can do to it. It knows nothing of the screen.
import ./cluster { MachineId, WorkloadId }
import ./plan { Plan }
import ./snapshot { Snapshot }

pub data App {
  plan: Plan,
  // The machines that are marked to be emptied.
  draining: Set<MachineId>,
  // The cursor. `row` counts the lane's workloads, and is 0 in an empty lane.
  lane: MachineId,
  row: Size = 0,
}

// What the lanes show: where each workload is coming from, and where it's going.
pub data Scene { before: List<MachineId>, after: List<MachineId> }

pub fn Scene.workloads_on(self, machine: MachineId) -> List<WorkloadId> {
  var found = List<WorkloadId>()
  for id in 0..@before.size {
    if @before[id] == machine or @after[id] == machine { found.push(id) }
  }

  found
}

pub fn App.new(take loaded: Snapshot) -> App {
  App { lane: loaded.draining.keys().min() else 0, plan: loaded.plan, draining: loaded.draining }
}

pub fn App.lane_count(self) -> Size { @plan.cluster.machines.size }

pub fn App.scene(self) -> Scene {
  places = @plan.final_placement()
  Scene { before: places, after: places }
}

pub fn App.selected(self) -> WorkloadId? { @scene().workloads_on(@lane).get(@row) }

// The cursor stops at the edges.
pub fn App.move_cursor(edit self, lanes: Int, rows: Int) {
  @lane = (@lane + lanes).clamp(0, @lane_count() - 1)
  @row = (@row + rows).clamp(0, max(@scene().workloads_on(@lane).size - 1, 0))
}

pub fn App.toggle_drain(edit self) {
  if @draining.has(@lane) { _ = @draining.swap_remove(@lane) } else { @draining.add(@lane) }
}

// Returns the marked machines that the plan doesn't empty yet.
pub fn App.unfinished(self) -> Set<MachineId> {
  Set.of(@plan.final_placement().filter(machine => @draining.has(machine)))
}

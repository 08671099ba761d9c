// Plans the rest of a drain, by the rules that README.md gives for the key `a`.
import ./cluster { MachineId, WorkloadId }
import ./plan { Plan }
import ./survey { Obstacle, Survey }

pub data Stuck { workload: WorkloadId, obstacle: Obstacle }

pub data Outcome {
  // The earlier moves, and then the new ones.
  plan: Plan,
  // How many of the new moves are there to make room.
  room_moves: Size,
  // What's still on the marked machines, largest first.
  stuck: List<Stuck>,
}

type Planner {
  plan: Plan,
  survey: Survey,
  // The workloads that may move to make room, with the best first.
  helpers: List<WorkloadId>,
  // For each workload, whether it's known to have nowhere to go. Without this, every stuck workload
  // would search again for each helper.
  is_cornered: List<Bool>,
  room_moves: Size = 0,
}

pub fn drain(plan: Plan, draining: Set<MachineId>) -> Outcome {
  var planner = Planner.new(plan, draining), left = largest_first(plan, draining)
  loop {
    skipped = planner.go_round(left)
    if skipped.size == left.size { break }
    left = skipped
  }

  stuck = left.map(id => Stuck { workload: id, obstacle: planner.survey.obstacle(id) })
  Outcome { plan: planner.plan, room_moves: planner.room_moves, stuck }
}

// Returns the workloads that a plan leaves on the marked machines.
fn largest_first(plan: Plan, draining: Set<MachineId>) -> List<WorkloadId> {
  workloads = plan.cluster.workloads
  places = plan.final_placement()
  List
    .filled_by(workloads.size, id => Size(id))
    .filter(id => draining.has(places[id]))
    .sorted_by(id => (-Int(workloads[id].needs.memory_mib), -Int(workloads[id].needs.cpu_millis)))
}

fn best_helpers(plan: Plan, draining: Set<MachineId>) -> List<WorkloadId> {
  workloads = plan.cluster.workloads
  moved = Set.of(plan.moves.map(move => move.workload))
  List
    .filled_by(workloads.size, id => Size(id))
    .filter(id => not moved.has(id) and not draining.has(workloads[id].home))
    .sorted_by(id => {
      stops_first = plan.cluster.service_of(id).handover is :stop_first
      (stops_first, workloads[id].needs.memory_mib, workloads[id].needs.cpu_millis)
    })
}

fn Planner.new(plan: Plan, draining: Set<MachineId>) -> Planner {
  Planner {
    plan,
    survey: Survey.new(plan, draining),
    helpers: best_helpers(plan, draining),
    is_cornered: List.filled(plan.cluster.workloads.size, false),
  }
}

// Tries each workload in turn, and returns those that it had to skip.
fn Planner.go_round(edit self, workloads: [WorkloadId]) -> List<WorkloadId> {
  var skipped = List<WorkloadId>()
  for id in workloads {
    if not @move_off(id) { skipped.push(id) }
  }

  skipped
}

// Returns false if there's no way to move a workload to an unmarked machine.
fn Planner.move_off(edit self, id: WorkloadId) -> Bool {
  if @survey.roomiest(id) is some(to) {
    @add(id, to)
    return true
  }

  (helper, refuge) = find_helper(@survey, @helpers, edit @is_cornered, id) else return false
  vacated = @survey.places[helper]
  @helpers.retain(other => other != helper)
  @add(helper, refuge)
  @add(id, vacated)
  @room_moves += 1
  true
}

// Returns the first of `helpers` that can give its place to a workload, and where it should go.
fn find_helper(
  survey: Survey,
  helpers: [WorkloadId],
  edit is_cornered: [Bool],
  id: WorkloadId,
) -> (WorkloadId, MachineId)? {
  if not survey.can_leave(id) { return none }
  (rivals, apart) = (survey.rivals(id), survey.cluster.service_of(id).apart)
  for helper in helpers {
    if is_cornered[helper] or not survey.could_replace(id, helper) { continue }
    rival = rivals[survey.spot(apart, survey.places[helper])]
    if rival is none {
      if survey.roomiest(helper) is some(refuge) { return (helper, refuge) }
      is_cornered[helper] = true
    } else if rival == helper {
      // Another machine in the same zone would accept it, but it would still be in the way.
      refuge = survey.roomiest(helper, leaves_spot: true) else continue
      return (helper, refuge)
    }
  }

  none
}

fn Planner.add(edit self, id: WorkloadId, to: MachineId) {
  // allow(slow-guard): adding a move reads every workload anyway.
  move = @plan.add(id, to) catch _ { panic("a survey only proposes moves that are accepted") }
  @survey.record(id, to)
  frees_room = @survey.unmarked.has(move.from)
  for other in 0..@is_cornered.size {
    if not @is_cornered[other] { continue }
    if (frees_room and @survey.fits(other, move.from)) or @survey.are_kept_apart(id, other) {
      @is_cornered[other] = false
    }
  }
}

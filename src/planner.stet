// Plans the rest of a drain, by the rules that README.md gives for the key `a`.
import ./cluster { MachineId, WorkloadId }
import ./drain_rules { are_purposeful, has_nowhere, is_confined, is_no_help, is_stuck, may_help }
import ./plan { Move, Plan, ends_with_its_last_move, ends_within_its_moves }
import ./survey { Holders, Obstacle, Survey }

pub data Stuck { workload: WorkloadId, obstacle: Obstacle }

pub data Outcome {
  // The earlier moves, and then the new ones.
  plan: Plan,
  // How many of the new moves are there to make room.
  room_moves: Size,
  // What's still on the marked machines, largest first.
  stuck: List<Stuck>,
}

// How far a workload is known to be able to go, at most. If its spot is a machine, and not a zone,
// then `own_spot` leaves it nowhere too.
type Reach = unknown | own_spot | nowhere

type Planner {
  plan: Plan,
  survey: Survey,
  // The workloads that may move to make room, with the best first.
  helpers: List<WorkloadId>,
  // What failed searches have shown of each workload. Without this, every stuck workload would
  // search again for each helper.
  reaches: List<Reach>,
}
  claim identical(@survey.cluster, @plan.cluster) and @survey.places == @plan.at(@plan.moves.size)
  claim are_helpers(@helpers, @plan.moves, @survey.places, @survey.draining)
  claim are_reaches(@survey, @reaches)

spec fn are_helpers(
  ids: [WorkloadId],
  moves: [Move],
  places: [MachineId],
  marked: Set<MachineId>,
) -> Bool {
  (every id in ids { id < places.size and not marked.has(places[id]) })
    and every id in 0..places.size {
      if may_help(moves, places, marked, id) { ids.has(id) }
    }
}

spec fn are_reaches(survey: Survey, reaches: [Reach]) -> Bool {
  reaches.size == survey.places.size
    and every id in 0..reaches.size { is_reach(survey, survey.places, id, reaches[id]) }
}

spec fn is_reach(survey: Survey, places: [MachineId], id: Int, reach: Reach) -> Bool {
  match reach {
    :unknown => true
    :own_spot => is_confined(survey.cluster.value, places, survey.draining, id)
    :nowhere => has_nowhere(survey.cluster.value, places, survey.draining, id)
  }
}

// `moves` begins with `earlier`, and the rest all serve the drain.
spec fn carries_on(moves: [Move], earlier: [Move], marked: Set<MachineId>) -> Bool {
  earlier.is_prefix_of(moves) and are_purposeful(moves[earlier.size..], marked)
}

pub fn drain(plan: Plan, draining: Set<MachineId>) -> Outcome {
  claim identical(result.plan.cluster, plan.cluster)
  claim carries_on(result.plan.moves, plan.moves, draining)
  claim every id, place in result.plan.final_placement() {
    if draining.has(place) {
      is_stuck(plan.cluster.value, result.plan.moves, result.plan.final_placement(), draining, id)
    }
  }

  var planner = Planner.new(plan, draining)
  loop {
    invariant identical(planner.survey.cluster, plan.cluster)
    invariant identical(planner.survey.draining, draining)
    invariant carries_on(planner.plan.moves, plan.moves, draining)

    spec so_far = planner.plan.moves
    has_moved = planner.go_round()
    proof still_carries_on(planner.plan.moves, so_far, plan.moves, draining)
    if not has_moved { break }
  }

  proof ends_within_its_moves(planner.plan)
  survey = planner.survey
  Outcome {
    room_moves: planner.plan.moves[plan.moves.size..].count(move => not draining.has(move.from)),
    stuck: largest_first(survey).map(id => Stuck { workload: id, obstacle: survey.obstacle(id) }),
    plan: planner.plan,
  }
}

proof fn still_carries_on(moves: [Move], so_far: [Move], earlier: [Move], marked: Set<MachineId>) {
  require carries_on(moves, so_far, marked), carries_on(so_far, earlier, marked)
  claim carries_on(moves, earlier, marked)
}

// Returns the workloads that are on the marked machines.
fn largest_first(survey: Survey) -> List<WorkloadId> {
  claim every id in result {
    id < survey.places.size and survey.draining.has(survey.places[id])
  }

  claim every id, place in survey.places {
    if survey.draining.has(place) { result.has(id) }
  }

  claim every j in 0..result.size {
    every i in 0..j { result[i] != result[j] }
  }

  workloads = survey.cluster.workloads
  List
    .filled_by(workloads.size, id => Size(id))
    .filter(id => survey.draining.has(survey.places[id]))
    .sorted_by(id => (-Int(workloads[id].needs.memory_mib), -Int(workloads[id].needs.cpu_millis)))
}

fn best_helpers(survey: Survey, moves: [Move]) -> List<WorkloadId> {
  claim are_helpers(result, moves, survey.places, survey.draining)

  workloads = survey.cluster.workloads
  moved = Set.of(moves.map(move => move.workload))
  List
    .filled_by(workloads.size, id => Size(id))
    .filter(id => not moved.has(id) and not survey.draining.has(survey.places[id]))
    .sorted_by(id => {
      stops_first = survey.cluster.service_of(id).handover is :stop_first
      (stops_first, workloads[id].needs.memory_mib, workloads[id].needs.cpu_millis)
    })
}

fn Planner.new(plan: Plan, draining: Set<MachineId>) -> Planner {
  claim identical(result.plan, plan) and identical(result.survey.draining, draining)

  survey = Survey.new(plan, draining)
  proof ends_within_its_moves(plan)
  Planner {
    plan,
    helpers: best_helpers(survey, plan.moves),
    survey,
    reaches: List.filled(plan.cluster.workloads.size, Reach.unknown),
  }
}

spec fn Planner.is_stuck(self, id: Int) -> Bool {
  is_stuck(@survey.cluster.value, @plan.moves, @survey.places, @survey.draining, id)
}

// Tries each workload on the marked machines in turn, and returns true if any moved.
fn Planner.go_round(edit self) -> Bool {
  claim identical(@survey.cluster, old @survey.cluster)
  claim identical(@survey.draining, old @survey.draining)
  claim carries_on(@plan.moves, old @plan.moves, @survey.draining)
  claim result or every id, place in @survey.places {
    if @survey.draining.has(place) { @is_stuck(id) }
  }

  left = largest_first(@survey)
  var has_moved = false
  for at, id in left {
    invariant identical(@survey.cluster, old @survey.cluster)
    invariant identical(@survey.draining, old @survey.draining)
    invariant carries_on(@plan.moves, old @plan.moves, @survey.draining)
    invariant every later in at..left.size { @survey.draining.has(@survey.places[left[later]]) }
    invariant has_moved or @survey.places == old @survey.places
    invariant has_moved or every earlier in 0..at { @is_stuck(left[earlier]) }

    spec so_far = @plan.moves
    if @move_off(id) { has_moved = true }
    proof still_carries_on(@plan.moves, so_far, old @plan.moves, @survey.draining)
  }

  has_moved
}

// Returns false if there's no way to move a workload to an unmarked machine.
fn Planner.move_off(edit self, id: WorkloadId) -> Bool {
  proved require id < @survey.places.size and @survey.draining.has(@survey.places[id])
  claim identical(@survey.cluster, old @survey.cluster)
  claim identical(@survey.draining, old @survey.draining)
  claim carries_on(@plan.moves, old @plan.moves, @survey.draining)
  claim result
    or (identical(@survey, old @survey) and identical(@plan, old @plan) and @is_stuck(id))
  claim every other, place in old @survey.places {
    if other != id and @survey.draining.has(place) { @survey.places[other] == place }
  }

  if @survey.roomiest(id) is some(to) {
    @add(id, to)
    return true
  }

  (helper, refuge) = find_helper(@survey, @helpers, edit @reaches, id) else {
    proof drain_rules.no_way_is_left(
      @survey.cluster.value, @plan.moves, @survey.places, @survey.draining, id,
    )
    return false
  }

  vacated = @survey.places[helper]
  @add(helper, refuge)
  @add(id, vacated)
  true
}

// Returns the first of `helpers` that can give its place to a workload, and where it should go.
fn find_helper(
  survey: Survey,
  helpers: [WorkloadId],
  edit reaches: [Reach],
  id: WorkloadId,
) -> (WorkloadId, MachineId)? {
  proved require are_reaches(survey, reaches)
  proved require id < survey.places.size and every helper in helpers { helper < survey.places.size }
  spec cluster = survey.cluster.value
  claim are_reaches(survey, reaches)
  claim if result is some((helper, refuge)) {
    helpers.has(helper) and not survey.draining.has(refuge)
  }

  claim if result is none {
    every helper in helpers {
      is_no_help(cluster, survey.places, survey.draining, helper, id)
    }
  }

  if not survey.can_leave(id) { return none }
  (rivals, apart) = (survey.rivals(id), survey.cluster.service_of(id).apart)
  for at, helper in helpers {
    invariant are_reaches(survey, reaches)
    invariant every tried in helpers[..at] {
      is_no_help(cluster, survey.places, survey.draining, tried, id)
    }

    proof drain_rules.cannot_help(cluster, survey.places, survey.draining, helper, id)
    if reaches[helper] is :nowhere or not survey.could_replace(id, helper) { continue }
    rival = rivals.by_spot[survey.spot_number(apart, survey.places[helper])]
    if rival is none {
      if survey.roomiest(helper) is some(refuge) { return (helper, refuge) }
      reaches[helper] = :nowhere
    } else if rival == helper and reaches[helper] is :unknown {
      // The helper holds the spot, so it would still be in the way anywhere else in that spot.
      if survey.roomiest(helper, leaves_spot: true) is some(refuge) { return (helper, refuge) }
      reaches[helper] = :own_spot
    }
  }

  none
}

fn Planner.add(edit self, id: WorkloadId, to: MachineId) {
  claim identical(@survey.cluster, old @survey.cluster)
  claim identical(@survey.draining, old @survey.draining)
  claim @survey.places == (old @survey.places).with_item_at(id, to)
  claim @plan.moves.last() is some(last)
    and @plan.moves == old @plan.moves + [last]
    and last.from == (old @survey.places)[id]
    and last.to == to

  spec before = @plan

  // allow(slow-guard): adding a move reads every workload anyway.
  move = @plan.add(id, to) catch _ { panic("a survey only proposes moves that are accepted") }
  proof ends_with_its_last_move(before, @plan, move)
  @survey.record(id, to)
  @helpers.retain(other => other != id)
  prove @survey.places.with_item_at(id, move.from) == old @survey.places
  reconsider(edit @reaches, @survey, move)
}

// Forgets a workload's reach, if the latest move may have given it somewhere new to go.
fn reconsider(edit reaches: [Reach], survey: Survey, move: Move) {
  proved require reaches.size == survey.places.size
  proved require move.workload < survey.places.size and survey.places[move.workload] == move.to
  proved require move.from < survey.cluster.machines.size
  spec cluster = survey.cluster.value
  spec places = survey.places.with_item_at(move.workload, move.from)
  proved require every id in 0..places.size { is_reach(survey, places, id, reaches[id]) }
  claim are_reaches(survey, reaches)

  prove survey.places == places.with_item_at(move.workload, move.to)
  frees_room = not survey.draining.has(move.from)
  holders = if frees_room { survey.holders(move.from) } else { Holders { by_service: [] } }
  reaches[move.workload] = :unknown
  for id in 0..reaches.size {
    invariant reaches[move.workload] is :unknown
    invariant every other in 0..places.size {
      is_reach(survey, if other < id { survey.places } else { places }, other, reaches[other])
    }

    if reaches[id] is :unknown { continue }
    can_use_room = frees_room
      and survey.fits(id, move.from)
      and not (holders.by_service[survey.cluster.workloads[id].service] is some(holder)
        and holder != id)
    if can_use_room or survey.are_kept_apart(move.workload, id) {
      reaches[id] = :unknown
    } else {
      proof drain_rules.goes_no_further(
        cluster, places, survey.draining, move.workload, move.to, id,
      )
    }
  }
}

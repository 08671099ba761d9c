// The operator's moves, packed into waves.
//
// Waves count from 0. *Stage* n is the quiet time just before wave n, so stage 0 is the snapshot.
part plan_proof, plan_take_back, plan_waves, plan_waves_proof

import ./checks { Breach }
import ./cluster { Cluster, MachineId, Resource, ServiceId, WorkloadId }
import ./reasons { is_true_at_worst, is_true_of_move, is_true_of_snapshot }
import ./safety {
  Progress, can_happen, copies, homes, is_placement, is_safe_in_any_order, may_not_be_on, need,
}
import ./spots { is_same_spot }
import ./worst_case { is_safe_at_worst, least_running, most_used }

pub data Move { workload: WorkloadId, from: MachineId, to: MachineId, wave: Size }

pub type Plan {
  pub readonly cluster: Frozen<Cluster>,
  // In the order that they were made, which isn't the order of their waves.
  pub readonly moves: List<Move>,
}
  claim is_sound(@cluster.value, @moves)
  claim skips_no_wave(@moves)
  claim every at, move in @moves { move.wave <= at }

  // Undoing any number of moves keeps all of that true.
  claim is_sound_throughout(@cluster.value, @moves)
  claim respects_pins(@cluster.value, @moves)

// Where the workloads are once all of the waves before `stage` have run.
pub spec fn places_at(cluster: Cluster, moves: [Move], stage: Int) -> [MachineId] {
  claim result.size == cluster.workloads.size

  last = moves.last() else return homes(cluster)
  earlier = places_at(cluster, moves[..moves.size - 1], stage)
  if last.wave < stage and last.workload < earlier.size {
    earlier.with_item_at(last.workload, last.to)
  } else {
    earlier
  }
}

spec fn is_sound(cluster: Cluster, moves: [Move]) -> Bool {
  opaque
  (every wave: Size {
    is_safe_at_worst(cluster, places_at(cluster, moves, wave), places_at(cluster, moves, wave + 1))
  })
    and (every move in moves { is_carried_out(cluster, moves, move) })
    and (every j in 0..moves.size {
      every i in 0..j {
        if moves[i].workload == moves[j].workload { moves[i].wave < moves[j].wave }
      }
    })
}

// The move says what really happens to its workload in its wave.
spec fn is_carried_out(cluster: Cluster, moves: [Move], move: Move) -> Bool {
  move.workload < cluster.workloads.size
    and move.from != move.to
    and places_at(cluster, moves, move.wave)[move.workload] == move.from
    and places_at(cluster, moves, move.wave + 1)[move.workload] == move.to
}

// Each move is in the first wave, or in the one that follows an earlier move's.
spec fn skips_no_wave(moves: [Move]) -> Bool {
  opaque
  every at, move in moves {
    move.wave == 0 or any earlier in 0..at { moves[earlier].wave + 1 == move.wave }
  }
}

spec fn is_sound_throughout(cluster: Cluster, history: [Move]) -> Bool {
  opaque
  (every count in 0..=history.size { is_sound(cluster, history[..count]) })
    and skips_no_wave(history)
    and every at, move in history { move.wave <= at }
}

spec fn respects_pins(cluster: Cluster, moves: [Move]) -> Bool {
  every move in moves {
    move.workload < cluster.workloads.size and not cluster.workloads[move.workload].is_pinned
  }
}

pub proof fn pinned_workloads_stay_home(plan: Plan, id: WorkloadId, stage: Size) {
  require id < plan.cluster.workloads.size, plan.cluster.workloads[id].is_pinned
  claim plan.at(stage)[id] == plan.cluster.workloads[id].home

  stays_home(plan.cluster.value, plan.moves, id, stage)
}

// Whatever moves were made, undone and redone, every wave is safe in any order.
pub proof fn every_wave_is_safe(plan: Plan, wave: Size) {
  claim is_safe_in_any_order(
    plan.cluster.value,
    places_at(plan.cluster.value, plan.moves, wave),
    places_at(plan.cluster.value, plan.moves, wave + 1),
  )

  worst_case.worst_case_decides(
    plan.cluster.value,
    places_at(plan.cluster.value, plan.moves, wave),
    places_at(plan.cluster.value, plan.moves, wave + 1),
  )
}

// A workload is only ever down while its service has its required number without it. So a short
// service loses no copy, and no other service becomes short.
pub proof fn only_spares_are_stopped(
  plan: Plan,
  wave: Size,
  moment: List<Progress>,
  id: WorkloadId,
) {
  require id < plan.cluster.workloads.size
  require can_happen(plan.cluster.value, plan.at(wave), plan.at(wave + 1), moment)
  require moment[id].old_copy is not :running, moment[id].new_copy is not :running

  spec service = plan.cluster.workloads[id].service
  claim safety.running(plan.cluster.value, moment, service)
    >= plan.cluster.services[service].required

  every_wave_is_safe(plan, wave)
}

pub spec fn Plan.at(self, stage: Int) -> [MachineId] { places_at(@cluster.value, @moves, stage) }

// The wave would be safe if `workload` went from one machine to another in it.
spec fn Plan.allows(self, wave: Int, workload: Int, from: MachineId, to: MachineId) -> Bool {
  opaque
  is_safe_at_worst(
    @cluster.value,
    @at(wave).with_item_at(workload, from),
    @at(wave + 1).with_item_at(workload, to),
  )
}

// Adding this move would put it no later than one that its workload has made already, or would
// leave some wave unsafe.
spec fn is_too_soon(cluster: Cluster, moves: [Move], move: Move) -> Bool {
  opaque
  (any made in moves { made.workload == move.workload and made.wave >= move.wave })
    or any wave: Size {
      not is_safe_in_any_order(
        cluster,
        places_at(cluster, moves + [move], wave),
        places_at(cluster, moves + [move], wave + 1),
      )
    }
}

spec fn Plan.is_too_soon(self, move: Move) -> Bool { is_too_soon(@cluster.value, @moves, move) }

// Fails if the cluster breaks a rule already.
pub fn Plan.new(take cluster: Cluster) -> Plan {
  claim fails == not is_safe_in_any_order(old cluster, homes(old cluster), homes(old cluster))
  claim if fails Breach(breach) { is_true_of_snapshot(old cluster, breach) }
  claim if succeeds {
    result.cluster.value == old cluster and result.moves.is_empty()
  }

  proof worst_case.worst_case_decides(cluster, homes(cluster), homes(cluster))

  if checks.breach_at_rest(cluster) is some(breach) { fail breach }
  Plan { cluster: Frozen.of(cluster), moves: [] }
}

pub fn Plan.wave_count(self) -> Size {
  claim every move in @moves { move.wave < result }
  claim every wave in 0..result {
    any move in @moves { move.wave == wave }
  }

  claim never panics

  proof waves_are_filled(@moves)
  first_wave_after(@moves, _ => true)
}

pub fn Plan.moves_in(self, wave: Size) -> List<Move> {
  claim every move: Move {
    result.count_of(move) == if move.wave == wave { @moves.count_of(move) } else { 0 }
  }

  claim result.is_empty() == (wave >= @wave_count())

  // These moves, and no others, are what the wave was proved safe for.
  claim are_the_changes(result, @at(wave), @at(wave + 1))

  proof wave_is_its_moves(self, wave)
  @moves.filter(move => move.wave == wave)
}

// There's one move for each workload that changes machines, and none for the others.
spec fn are_the_changes(moves: [Move], before: [MachineId], after: [MachineId]) -> Bool {
  before.size == after.size
    and (every move in moves {
      move.workload < before.size
        and move.from == before[move.workload]
        and move.to == after[move.workload]
    })
    and every id in 0..before.size {
      moves.count(move => move.workload == id) == if before[id] == after[id] { 0 } else { 1 }
    }
}

// Returns the machine that each workload is on at a stage.
pub fn Plan.placement(self, stage: Size) -> List<MachineId> {
  claim result == @at(stage)
  claim never panics

  var places = @cluster.homes()
  for move in @moves {
    if move.wave < stage { places[move.workload] = move.to }
  }

  places
}

pub fn Plan.final_placement(self) -> List<MachineId> {
  claim result == @at(@wave_count())

  @placement(@wave_count())
}

// Returns the stage from which a machine stays empty, or none if the plan leaves something on it.
pub fn Plan.empty_from(self, machine: MachineId) -> Size? {
  claim (result is none) == @at(@wave_count()).has(machine)
  claim if result is some(first) {
    every stage: Size {
      if stage >= first { not @at(stage).has(machine) }
    }
  }

  // It's no later than it has to be.
  claim if result is some(first) {
    first <= @wave_count() and (first == 0 or @at(first - 1).has(machine))
  }

  if @final_placement().has(machine) { return none }
  first = first_wave_after(@moves, move => move.from == machine)
  prove every stage: Size {
    if stage >= first { not @at(stage).has(machine) }
  } by {
    empty_until_the_end(self, machine, stage, @wave_count())
  }

  first
}

// Returns the rule that would be broken by moving a workload once every wave is over.
pub fn Plan.refusal(self, workload: WorkloadId, to: MachineId) -> Breach? {
  require workload < @cluster.workloads.size and to < @cluster.machines.size
  claim (result is none) == @allows(@wave_count(), workload, @at(@wave_count())[workload], to)
  claim if result is some(breach) {
    is_true_of_move(@cluster.value, @at(@wave_count()), workload, to, breach)
  }

  end = @wave_count()
  breach = try @breach_if(end, workload, @final_placement()[workload], to)
  proof all_stay_put(@cluster.value, @moves, end, end + 1)
  proof reasons.move_is_to_blame(@cluster.value, @at(end), workload, to, breach)
  breach
}

// Returns every other machine that a workload can be moved to.
pub fn Plan.destinations(self, workload: WorkloadId) -> Set<MachineId> {
  require workload < @cluster.workloads.size
  spec from = @at(@wave_count())[workload]
  claim every to in 0..@cluster.machines.size {
    result.has(to) == (to != from and @allows(@wave_count(), workload, from, to))
  }

  proof ends_at_rest(self, workload, @wave_count())
  checks.destinations(@cluster.value, @final_placement(), workload)
}

// Returns the earliest wave that a move can join, or the number of a new wave if there's none. The
// move has to be safe in that wave, and its workload has to be safe on its new machine in every
// later one. The other moves keep their waves.
pub fn Plan.wave_for(self, workload: WorkloadId, to: MachineId) -> Size {
  proved require workload < @cluster.workloads.size and to < @cluster.machines.size
  proved require @allows(@wave_count(), workload, @at(@wave_count())[workload], to)
  proved require to != @at(@wave_count())[workload]
  claim result <= @wave_count()
  claim every move in @moves {
    if move.workload == workload { move.wave < result }
  }

  claim @allows(result, workload, @at(@wave_count())[workload], to)
  claim every later in result + 1..@wave_count() { @allows(later, workload, to, to) }
  claim every wave in 0..result {
    @is_too_soon(Move { workload, from: @at(@wave_count())[workload], to, wave })
  }

  spec from = @at(@wave_count())[workload]
  (needs, capacity) = (@cluster.workloads[workload].needs, @cluster.machines[to].capacity)
  service = @cluster.service_of(workload)
  (memory, cpu) = (@peak_by_wave(to, :memory), @peak_by_wave(to, :cpu))
  staying = @staying_by_wave(@cluster.workloads[workload].service)
  settled = first_wave_after(@moves, move => holds_up(@cluster.value, move, workload, to))
  proof held_up_until(self, workload, to, settled, @wave_count())
  var earliest = @wave_count()
  for wave in reverse settled..@wave_count() {
    // The search can pass over a wave that the move doesn't fit in, but not one that has no place
    // for the workload on its new machine.
    invariant every later in wave..@wave_count() { @allows(later, workload, to, to) }

    // Of the waves that it has tried, none before `earliest` would do.
    invariant every passed in wave..earliest {
      @is_too_soon(Move { workload, from, to, wave: passed })
    }

    proof room_and_strength_decide(self, Move { workload, from, to, wave }, @wave_count())
    proof blocked_wave_rules_out(self, Move { workload, from, to, wave }, @wave_count())
    if memory[wave] + needs.memory_mib > capacity.memory_mib { break }
    if cpu[wave] + needs.cpu_millis > capacity.cpu_millis { break }
    if service.handover is :start_first or staying[wave] > service.required { earliest = wave }
  }

  earliest
}

// Moves a workload on from where the plan leaves it. Fails with the rule that this would break.
pub fn Plan.add(edit self, workload: WorkloadId, to: MachineId) -> Move {
  require workload < @cluster.workloads.size and to < @cluster.machines.size
  require to != @final_placement()[workload]
  require not @cluster.workloads[workload].is_pinned
  claim fails == not is_safe_in_any_order(
    (old self).cluster.value,
    (old self).final_placement(),
    (old self).final_placement().with_item_at(workload, to),
  )
  claim if fails Breach(breach) {
    is_true_of_move(@cluster.value, @at(@wave_count()), workload, to, breach)
  }

  claim if fails { identical(self, old self) }
  claim identical(@cluster, old @cluster)
  claim if succeeds {
    result.workload == workload and result.to == to and @moves == old @moves + [result]
  }

  // It joins the earliest wave that it can.
  claim if succeeds {
    every wave in 0..result.wave { (old self).is_too_soon(Move { ..result, wave }) }
  }

  proof last_wave_is_alone(self, workload, to, @wave_count())
  if @refusal(workload, to) is some(breach) { fail breach }
  move = Move { workload, from: @final_placement()[workload], to, wave: @wave_for(workload, to) }
  proof adding_keeps_it_sound(self, move, @wave_count())
  proof history_grows(@cluster.value, @moves, move)
  @moves.push(move)
  move
}

// Returns the plan as it was when it had only this many moves.
pub fn Plan.first_moves(self, count: Size) -> Plan {
  require count <= @moves.size
  claim identical(result.cluster, @cluster) and result.moves == @moves[..count]

  proof history_is_cut(@cluster.value, @moves[..count], @moves[count..])
  Plan { cluster: @cluster, moves: @moves[..count] }
}

// Checks a wave as it would be if `workload` went from one machine to another in it, or stayed
// still if they're the same.
fn Plan.breach_if(
  self,
  wave: Size,
  workload: WorkloadId,
  from: MachineId,
  to: MachineId,
) -> Breach? {
  proved require workload < @cluster.workloads.size
  proved require from < @cluster.machines.size and to < @cluster.machines.size
  claim (result is none) == @allows(wave, workload, from, to)
  claim if result is some(breach) {
    is_true_at_worst(
      @cluster.value,
      @at(wave).with_item_at(workload, from),
      @at(wave + 1).with_item_at(workload, to),
      breach,
    )
  }

  claim if result is some(:too_close(one, _)) { one == workload }

  proof worst_case.one_change_decides(@cluster.value, @at(wave), @at(wave + 1), workload, from, to)

  var before = @placement(wave), after = @placement(wave + 1)
  before[workload] = from
  after[workload] = to
  checks.breach_by(@cluster.value, before, after, workload)
}

// Returns the first wave that's later than all of the moves that match.
fn first_wave_after(moves: [Move], matches: fn(Move) -> Bool) -> Size {
  claim every move in moves {
    if matches(move) { move.wave < result }
  }

  claim result == 0 or any move in moves { matches(move) and move.wave + 1 == result }

  var first = 0
  for move in moves {
    if matches(move) { first = max(first, move.wave + 1) }
  }

  first
}

// Why a plan stays sound when a move joins one of its waves.
part of plan

// A workload stays where it is between two stages, unless it has a move between them.
proof fn stays_put(cluster: Cluster, moves: [Move], workload: Int, first: Int, last: Int) {
  require 0 <= workload < cluster.workloads.size
  require every move in moves {
    if move.workload == workload { (move.wave < first) == (move.wave < last) }
  }

  claim places_at(cluster, moves, first)[workload] == places_at(cluster, moves, last)[workload]
}

proof fn stays_home(cluster: Cluster, moves: [Move], workload: Int, stage: Int) {
  require 0 <= workload < cluster.workloads.size
  require every move in moves { move.workload != workload }
  claim places_at(cluster, moves, stage)[workload] == cluster.workloads[workload].home
}

proof fn begins_at_home(cluster: Cluster, moves: [Move]) {
  claim places_at(cluster, moves, 0) == homes(cluster)
}

// Nothing happens after the last wave.
proof fn all_stay_put(cluster: Cluster, moves: [Move], first: Int, last: Int) {
  require every move in moves { move.wave < first and move.wave < last }
  claim places_at(cluster, moves, first) == places_at(cluster, moves, last)
}

// There are no more waves than moves.
pub proof fn ends_within_its_moves(plan: Plan) {
  claim plan.at(plan.wave_count()) == plan.at(plan.moves.size)

  all_stay_put(plan.cluster.value, plan.moves, plan.wave_count(), plan.moves.size)
}

pub proof fn ends_with_its_last_move(before: Plan, plan: Plan, move: Move) {
  require identical(plan.cluster, before.cluster), plan.moves == before.moves + [move]

  spec places = before.at(before.moves.size)
  claim move.from == places[move.workload]
  claim plan.at(plan.moves.size) == places.with_item_at(move.workload, move.to)

  prove is_carried_out(plan.cluster.value, plan.moves, move)
  all_stay_put(plan.cluster.value, before.moves, before.moves.size, plan.moves.size)
  stays_put(plan.cluster.value, before.moves, move.workload, move.wave, before.moves.size)
}

// If a wave is safe, so is the quiet time after it.
proof fn ends_safely(cluster: Cluster, before: [MachineId], after: [MachineId]) {
  require is_safe_at_worst(cluster, before, after)
  claim is_safe_at_worst(cluster, after, after)
}

proof fn wave_stays_safe(plan: Plan, move: Move, end: Size, wave: Size) {
  require can_join(plan, move, end)
  claim is_safe_at_worst(
    plan.cluster.value,
    places_at(plan.cluster.value, plan.moves + [move], wave),
    places_at(plan.cluster.value, plan.moves + [move], wave + 1),
  )

  // The waves before the move's own don't change.
  cluster = plan.cluster.value
  if wave == move.wave {
    stays_put(cluster, plan.moves, move.workload, wave, end)
  } else if move.wave < wave < end {
    prove plan.allows(wave, move.workload, move.to, move.to)
  } else if wave >= end {
    all_stay_put(cluster, plan.moves, wave, end)
    all_stay_put(cluster, plan.moves, wave + 1, end)
    all_stay_put(cluster, plan.moves, end + 1, end)
    ends_safely(
      cluster,
      plan.at(end).with_item_at(move.workload, move.from),
      plan.at(end + 1).with_item_at(move.workload, move.to),
    )
  }
}

// What `add` knows about a move. No wave from `end` on has any moves yet.
spec fn can_join(plan: Plan, move: Move, end: Size) -> Bool {
  move.workload < plan.cluster.workloads.size
    and move.from != move.to
    and move.wave <= end
    and move.from == plan.at(end)[move.workload]
    and (every earlier in plan.moves {
      earlier.wave < end and if earlier.workload == move.workload { earlier.wave < move.wave }
    })
    and plan.allows(end, move.workload, move.from, move.to)
    and plan.allows(move.wave, move.workload, move.from, move.to)
    and every later in move.wave + 1..end { plan.allows(later, move.workload, move.to, move.to) }
}

proof fn adding_keeps_it_sound(plan: Plan, move: Move, end: Size) {
  require can_join(plan, move, end)
  claim is_sound(plan.cluster.value, plan.moves + [move])

  cluster = plan.cluster.value
  moves = plan.moves + [move]
  prove every wave: Size {
    is_safe_at_worst(cluster, places_at(cluster, moves, wave), places_at(cluster, moves, wave + 1))
  } by {
    wave_stays_safe(plan, move, end, wave)
  }

  stays_put(cluster, plan.moves, move.workload, move.wave, end)
}

// A move that comes after the last wave has a wave to itself.
proof fn last_wave_is_alone(plan: Plan, workload: Int, to: MachineId, end: Size) {
  require 0 <= workload < plan.cluster.workloads.size, to < plan.cluster.machines.size
  require every move in plan.moves { move.wave < end }
  claim plan.allows(end, workload, plan.at(end)[workload], to) == is_safe_in_any_order(
    plan.cluster.value,
    plan.at(end),
    plan.at(end).with_item_at(workload, to),
  )

  all_stay_put(plan.cluster.value, plan.moves, end, end + 1)
  worst_case.worst_case_decides(
    plan.cluster.value,
    plan.at(end),
    plan.at(end).with_item_at(workload, to),
  )
}

// All is well after the last wave, so a move there only takes a check of its own workload.
proof fn ends_at_rest(plan: Plan, workload: Int, end: Size) {
  require 0 <= workload < plan.cluster.workloads.size
  require every move in plan.moves { move.wave < end }

  spec cluster = plan.cluster.value
  spec places = plan.at(end)
  claim is_safe_at_worst(cluster, places, places)
  claim every to in 0..cluster.machines.size {
    plan.allows(end, workload, places[workload], to)
      == worst_case.is_harmless(cluster, places, places.with_item_at(workload, to), workload)
  }

  all_stay_put(cluster, plan.moves, end, end + 1)
  prove every to in 0..cluster.machines.size {
    plan.allows(end, workload, places[workload], to)
      == worst_case.is_harmless(cluster, places, places.with_item_at(workload, to), workload)
  } by {
    worst_case.one_change_decides(cluster, places, places, workload, places[workload], to)
  }
}

// If a machine ends up empty, and nothing leaves it from `stage` on, it's already empty then.
proof fn empty_until_the_end(plan: Plan, machine: MachineId, stage: Size, end: Size) {
  require every move in plan.moves {
    move.wave < end and if move.from == machine { move.wave < stage }
  }

  require not plan.at(end).has(machine)
  claim not plan.at(stage).has(machine)
  decreases end - stage

  if stage >= end {
    all_stay_put(plan.cluster.value, plan.moves, stage, end)
  } else {
    empty_until_the_end(plan, machine, stage + 1, end)
    prove every id in 0..plan.cluster.workloads.size { plan.at(stage)[id] != machine } by {
      if plan.at(stage)[id] == machine {
        stays_put(plan.cluster.value, plan.moves, id, stage, stage + 1)
      }
    }
  }
}

proof fn waves_are_filled(moves: [Move]) {
  require skips_no_wave(moves)
  claim every move in moves {
    every wave in 0..=move.wave {
      any other in moves { other.wave == wave }
    }
  }

  if not moves.is_empty() { waves_are_filled(moves[..moves.size - 1]) }
}

proof fn wave_is_its_moves(plan: Plan, wave: Size) {
  claim are_the_changes(
    plan.moves.filter(move => move.wave == wave),
    plan.at(wave),
    plan.at(wave + 1),
  )

  moves = plan.moves.filter(move => move.wave == wave)
  prove every id in 0..plan.cluster.workloads.size {
    moves.count(move => move.workload == id)
      == if plan.at(wave)[id] == plan.at(wave + 1)[id] { 0 } else { 1 }
  } by {
    if not any move in plan.moves { move.workload == id and move.wave == wave } {
      stays_put(plan.cluster.value, plan.moves, id, wave, wave + 1)
    }
  }
}

// A move can't join a wave that it doesn't fit in. If its workload has no place on the new machine
// during that wave, it can't join an earlier one either.
proof fn blocked_wave_rules_out(plan: Plan, move: Move, end: Size) {
  require move.workload < plan.cluster.workloads.size, move.to < plan.cluster.machines.size
  require move.wave < end, move.from == plan.at(end)[move.workload]
  require every made in plan.moves {
    if made.workload == move.workload { made.wave < move.wave }
  }

  claim plan.allows(move.wave, move.workload, move.from, move.to) or plan.is_too_soon(move)
  claim plan.allows(move.wave, move.workload, move.to, move.to)
    or every wave in 0..move.wave { plan.is_too_soon(Move { ..move, wave }) }

  stays_put(plan.cluster.value, plan.moves, move.workload, move.wave, end)
  if not plan.allows(move.wave, move.workload, move.from, move.to) {
    unsafe_wave_rules_out(plan, move, move.wave, move.from)
  }

  if not plan.allows(move.wave, move.workload, move.to, move.to) {
    prove every wave in 0..move.wave { plan.is_too_soon(Move { ..move, wave }) } by {
      unsafe_wave_rules_out(plan, Move { ..move, wave }, move.wave, move.to)
    }
  }
}

// `place` is where the move would leave its workload as `wave` begins.
proof fn unsafe_wave_rules_out(plan: Plan, move: Move, wave: Size, place: MachineId) {
  require move.workload < plan.cluster.workloads.size, move.to < plan.cluster.machines.size
  require move.wave <= wave
  require place == if move.wave < wave { move.to } else { plan.at(wave)[move.workload] }
  require not plan.allows(wave, move.workload, place, move.to)
  claim plan.is_too_soon(move)

  before = places_at(plan.cluster.value, plan.moves + [move], wave)
  after = places_at(plan.cluster.value, plan.moves + [move], wave + 1)
  worst_case.worst_case_decides(plan.cluster.value, before, after)
}

proof fn history_is_cut(cluster: Cluster, moves: [Move], rest: [Move]) {
  require is_sound_throughout(cluster, moves + rest)
  claim is_sound_throughout(cluster, moves)
  claim is_sound(cluster, moves) and skips_no_wave(moves)
  claim every at, move in moves { move.wave <= at }

  prove every count in 0..=moves.size { is_sound(cluster, moves[..count]) }
}

proof fn history_grows(cluster: Cluster, moves: [Move], move: Move) {
  require is_sound_throughout(cluster, moves), is_sound(cluster, moves + [move])
  require move.wave == 0 or any earlier in moves { earlier.wave + 1 == move.wave }
  claim is_sound_throughout(cluster, moves + [move])
}

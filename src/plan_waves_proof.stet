// Why going by the moves finds the same wave as checking the whole cluster in each would.
part of plan

spec fn Plan.peak(self, wave: Int, machine: Int, resource: Resource) -> Int {
  most_used(@cluster.value, @at(wave), @at(wave + 1), machine, resource, @cluster.workloads.size)
}

spec fn in_wave(moves: [Move], wave: Int) -> [Move] { moves.filter(move => move.wave == wave) }

spec fn weight(cluster: Cluster, move: Move, resource: Resource) -> Int {
  if move.workload < cluster.workloads.size { need(cluster, move.workload, resource) } else { 0 }
}

spec fn inflow(cluster: Cluster, moves: [Move], machine: Int, resource: Resource) -> Int {
  moves.sum(move => if move.to == machine { weight(cluster, move, resource) } else { 0 })
}

spec fn outflow(cluster: Cluster, moves: [Move], machine: Int, resource: Resource) -> Int {
  moves.sum(move => if move.from == machine { weight(cluster, move, resource) } else { 0 })
}

spec fn staying_put(cluster: Cluster, moves: [Move], service: Int) -> Int {
  copies(cluster, service) - moves.count(move => {
    move.workload < cluster.workloads.size and cluster.workloads[move.workload].service == service
  })
}

spec fn is_held_up_by(cluster: Cluster, move: Move, workload: Int, to: Int) -> Bool {
  move.workload == workload or may_not_be_on(cluster, workload, to, move.workload, move.from)
}

// A machine's peak is what it had and all that arrives, or what it keeps and all that leaves.
proof fn flows_add_up(
  cluster: Cluster,
  moves: [Move],
  before: [MachineId],
  after: [MachineId],
  machine: Int,
  resource: Resource,
) {
  require before.size == cluster.workloads.size, are_the_changes(moves, before, after)

  spec peak = most_used(cluster, before, after, machine, resource, before.size)
  claim peak
    == most_used(cluster, before, before, machine, resource, before.size)
      + inflow(cluster, moves, machine, resource)
  claim peak
    == most_used(cluster, after, after, machine, resource, before.size)
      + outflow(cluster, moves, machine, resource)

  decreases moves.size

  if moves.last() is some(last) {
    nearly = after.with_item_at(last.workload, last.from)
    flows_add_up(cluster, moves[..moves.size - 1], before, nearly, machine, resource)
    worst_case.one_workload_differs(
      cluster, before, after, before, nearly, last.workload, machine, resource,
    )
    worst_case.one_workload_differs(
      cluster, after, after, nearly, nearly, last.workload, machine, resource,
    )
  } else {
    prove before == after
  }
}

proof fn stops_add_up(
  cluster: Cluster,
  moves: [Move],
  before: [MachineId],
  after: [MachineId],
  service: Int,
) {
  require before.size == cluster.workloads.size, are_the_changes(moves, before, after)
  require 0 <= service < cluster.services.size, cluster.services[service].handover is :stop_first
  claim least_running(cluster, before, after, service, before.size)
    == staying_put(cluster, moves, service)
  decreases moves.size

  if moves.last() is some(last) {
    all_but_the_last(moves, before, after)
    stops_add_up(
      cluster,
      moves[..moves.size - 1],
      before,
      after.with_item_at(last.workload, last.from),
      service,
    )
  }
}

proof fn all_but_the_last(moves: [Move], before: [MachineId], after: [MachineId]) {
  require not moves.is_empty(), are_the_changes(moves, before, after)

  spec last = moves[moves.size - 1]
  claim last.from != last.to
  claim are_the_changes(
    moves[..moves.size - 1],
    before,
    after.with_item_at(last.workload, last.from),
  )
}

proof fn wave_adds_up(plan: Plan, wave: Size, machine: Int, resource: Resource) {
  spec cluster = plan.cluster.value
  spec count = cluster.workloads.size
  claim plan.peak(wave, machine, resource)
    == most_used(cluster, plan.at(wave), plan.at(wave), machine, resource, count)
      + inflow(cluster, in_wave(plan.moves, wave), machine, resource)
  claim plan.peak(wave, machine, resource)
    == most_used(cluster, plan.at(wave + 1), plan.at(wave + 1), machine, resource, count)
      + outflow(cluster, in_wave(plan.moves, wave), machine, resource)

  wave_is_its_moves(plan, wave)
  flows_add_up(
    cluster,
    in_wave(plan.moves, wave),
    plan.at(wave),
    plan.at(wave + 1),
    machine,
    resource,
  )
}

// What `wave_for` knows about a move. No wave from `end` on has any moves yet.
spec fn can_follow(plan: Plan, workload: Int, to: MachineId, end: Size) -> Bool {
  0 <= workload < plan.cluster.workloads.size
    and to < plan.cluster.machines.size
    and to != plan.at(end)[workload]
    and (every made in plan.moves { made.wave < end })
    and plan.allows(end, workload, plan.at(end)[workload], to)
}

// Another copy is out of the way at the end, so it's only in the way until it moves.
proof fn is_out_of_the_way(
  plan: Plan,
  workload: Int,
  to: MachineId,
  other: Int,
  stage: Size,
  end: Size,
) {
  require can_follow(plan, workload, to, end),
    stage <= end,
    0 <= other < plan.cluster.workloads.size
  require every made in plan.moves {
    if is_held_up_by(plan.cluster.value, made, workload, to) { made.wave < stage }
  }

  claim not may_not_be_on(plan.cluster.value, workload, to, other, plan.at(stage)[other])
  decreases end - stage

  if stage < end {
    is_out_of_the_way(plan, workload, to, other, stage + 1, end)
    if not any made in plan.moves { made.workload == other and made.wave == stage } {
      stays_put(plan.cluster.value, plan.moves, other, stage, stage + 1)
    }
  }
}

// Once nothing holds a move up, its machine's room and its service's strength are all that matter.
proof fn room_and_strength_decide(plan: Plan, move: Move, end: Size) {
  require can_follow(plan, move.workload, move.to, end)
  require move.wave < end, move.from == plan.at(end)[move.workload]
  require every made in plan.moves {
    if is_held_up_by(plan.cluster.value, made, move.workload, move.to) { made.wave < move.wave }
  }

  spec cluster = plan.cluster.value
  spec workload = cluster.workloads[move.workload]
  spec service = cluster.services[workload.service]
  spec capacity = cluster.machines[move.to].capacity
  spec fits = plan.peak(move.wave, move.to, :memory) + workload.needs.memory_mib
      <= capacity.memory_mib
    and plan.peak(move.wave, move.to, :cpu) + workload.needs.cpu_millis <= capacity.cpu_millis
  spec is_spare = service.handover is :start_first
    or staying_put(cluster, in_wave(plan.moves, move.wave), workload.service) > service.required
  claim plan.allows(move.wave, move.workload, move.to, move.to) == fits
  claim plan.allows(move.wave, move.workload, move.from, move.to) == (fits and is_spare)

  (before, after) = (plan.at(move.wave), plan.at(move.wave + 1))
  stays_put(cluster, plan.moves, move.workload, move.wave, end)
  stays_put(cluster, plan.moves, move.workload, move.wave + 1, end)
  prove every other in 0..cluster.workloads.size {
    not may_not_be_on(cluster, move.workload, move.to, other, before[other])
      and not may_not_be_on(cluster, move.workload, move.to, other, after[other])
  } by {
    is_out_of_the_way(plan, move.workload, move.to, other, move.wave, end)
    is_out_of_the_way(plan, move.workload, move.to, other, move.wave + 1, end)
  }

  prove before.with_item_at(move.workload, move.from) == before
  worst_case.joining_decides(cluster, before, after, move.workload, move.to)
  worst_case.one_change_decides(cluster, before, after, move.workload, move.from, move.to)
  worst_case.one_change_decides(cluster, before, after, move.workload, move.to, move.to)
  if service.handover is :stop_first {
    wave_is_its_moves(plan, move.wave)
    stops_add_up(cluster, in_wave(plan.moves, move.wave), before, after, workload.service)
  }
}

// A move can't join the wave of one that holds it up, or an earlier one.
proof fn held_up_until(plan: Plan, workload: WorkloadId, to: MachineId, settled: Size, end: Size) {
  require can_follow(plan, workload, to, end)
  require settled == 0 or any made in plan.moves {
    is_held_up_by(plan.cluster.value, made, workload, to) and made.wave + 1 == settled
  }

  spec from = plan.at(end)[workload]
  claim every wave in 0..settled { plan.is_too_soon(Move { workload, from, to, wave }) } by {
    if plan.moves.first_where(
      made => is_held_up_by(plan.cluster.value, made, workload, to) and made.wave + 1 == settled
    ) is some(last) {
      held_up_rules_out(plan, Move { workload, from, to, wave }, last)
    }
  }
}

proof fn held_up_rules_out(plan: Plan, move: Move, made: Move) {
  require move.workload < plan.cluster.workloads.size, move.to < plan.cluster.machines.size
  require plan.moves.has(made), move.wave <= made.wave
  require is_held_up_by(plan.cluster.value, made, move.workload, move.to)
  claim plan.is_too_soon(move)

  if made.workload != move.workload {
    place = if move.wave < made.wave { move.to } else { plan.at(made.wave)[move.workload] }
    unsafe_wave_rules_out(plan, move, made.wave, place)
  }
}

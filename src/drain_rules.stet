// What has to hold after a press of `a`. Only claims use this module.
import ./cluster { Cluster, MachineId, Resource }
import ./plan { Move }
import ./safety { copies, is_placement, is_safe_in_any_order, may_not_be_on, need }
import ./worst_case { is_safe_at_worst, least_running, most_used }

// Each move goes to an unmarked machine. If it comes from one too, then the next move brings a
// workload there from a marked machine.
pub spec fn are_purposeful(moves: [Move], marked: Set<MachineId>) -> Bool {
  every at, move in moves {
    not marked.has(move.to)
      and (marked.has(move.from)
        or (at + 1 < moves.size
          and moves[at + 1].to == move.from
          and marked.has(moves[at + 1].from)))
  }
}

// The workload can't go to an unmarked machine, either directly or in place of one that has no move
// yet and goes to another.
pub spec fn is_stuck(
  cluster: Cluster,
  moves: [Move],
  places: [MachineId],
  marked: Set<MachineId>,
  id: Int,
) -> Bool {
  opaque
  every to in 0..cluster.machines.size {
    marked.has(to)
      or (not is_accepted(cluster, places, id, to) and every other in 0..cluster.workloads.size {
        if may_help(moves, places, marked, other) and is_accepted(cluster, places, other, to) {
          not is_accepted(cluster, places.with_item_at(other, to), id, places[other])
        }
      })
  }
}

pub spec fn may_help(moves: [Move], places: [MachineId], marked: Set<MachineId>, id: Int) -> Bool {
  not marked.has(places[id]) and every move in moves { move.workload != id }
}

// The operator could pick the workload up, and drop it on this machine.
spec fn is_accepted(cluster: Cluster, places: [MachineId], id: Int, to: MachineId) -> Bool {
  opaque
  not cluster.workloads[id].is_pinned
    and to != places[id]
    and is_safe_in_any_order(cluster, places, places.with_item_at(id, to))
}

// The rest is for the proofs, and says the same in the terms that a survey has.

pub spec fn free_on(
  cluster: Cluster,
  places: [MachineId],
  machine: Int,
  resource: Resource,
) -> Int {
  cluster.machines[machine].capacity.of(resource)
    - most_used(cluster, places, places, machine, resource, cluster.workloads.size)
}

pub spec fn is_movable(cluster: Cluster, id: Int) -> Bool {
  own = cluster.workloads[id].service
  not cluster.workloads[id].is_pinned
    and (cluster.services[own].handover is :start_first
      or copies(cluster, own) > cluster.services[own].required)
}

pub spec fn can_go(cluster: Cluster, places: [MachineId], id: Int, to: Int) -> Bool {
  is_movable(cluster, id)
    and to != places[id]
    and need(cluster, id, :memory) <= free_on(cluster, places, to, :memory)
    and need(cluster, id, :cpu) <= free_on(cluster, places, to, :cpu)
    and every other in 0..cluster.workloads.size {
      not may_not_be_on(cluster, id, to, other, places[other])
    }
}

pub spec fn has_nowhere(
  cluster: Cluster,
  places: [MachineId],
  marked: Set<MachineId>,
  id: Int,
) -> Bool {
  opaque
  every to in 0..cluster.machines.size { marked.has(to) or not can_go(cluster, places, id, to) }
}

pub spec fn is_no_help(
  cluster: Cluster,
  places: [MachineId],
  marked: Set<MachineId>,
  helper: Int,
  id: Int,
) -> Bool {
  opaque
  every to in 0..cluster.machines.size {
    if not marked.has(to) and can_go(cluster, places, helper, to) {
      not can_go(cluster, places.with_item_at(helper, to), id, places[helper])
    }
  }
}

proof fn accepted_moves_can_go(cluster: Cluster, places: [MachineId], id: Int, to: MachineId) {
  require is_placement(cluster, places), 0 <= id < places.size, to < cluster.machines.size
  require is_accepted(cluster, places, id, to)
  claim can_go(cluster, places, id, to)

  after = places.with_item_at(id, to)
  worst_case.worst_case_decides(cluster, places, after)
  begins_safely(cluster, places, after)
  worst_case.lone_move_decides(cluster, places, id, to)
}

proof fn begins_safely(cluster: Cluster, before: [MachineId], after: [MachineId]) {
  require is_safe_at_worst(cluster, before, after)
  claim is_safe_at_worst(cluster, before, before)
}

pub proof fn no_way_is_left(
  cluster: Cluster,
  moves: [Move],
  places: [MachineId],
  marked: Set<MachineId>,
  id: Int,
) {
  require is_placement(cluster, places), 0 <= id < places.size
  require has_nowhere(cluster, places, marked, id)
  require every other in 0..places.size {
    if may_help(moves, places, marked, other) { is_no_help(cluster, places, marked, other, id) }
  }

  claim is_stuck(cluster, moves, places, marked, id)

  // It can't go directly, since a survey would have found any move that's accepted.
  prove every to in 0..cluster.machines.size {
    marked.has(to) or not is_accepted(cluster, places, id, to)
  } by {
    if is_accepted(cluster, places, id, to) {
      accepted_moves_can_go(cluster, places, id, to)  // the direct move
    }
  }

  // Nor can room be made, since the same goes for each of those two moves.
  prove every to in 0..cluster.machines.size {
    every other in 0..places.size {
      if not marked.has(to)
          and may_help(moves, places, marked, other)
          and is_accepted(cluster, places, other, to) {
        not is_accepted(cluster, places.with_item_at(other, to), id, places[other])
      }
    }
  } by {
    accepted_moves_can_go(cluster, places, other, to)  // the move that makes room
    if is_accepted(cluster, places.with_item_at(other, to), id, places[other]) {
      accepted_moves_can_go(cluster, places.with_item_at(other, to), id, places[other])
    }
  }
}

// A move frees its workload's room on the machine that it leaves, and none anywhere else.
proof fn frees_only_its_own(
  cluster: Cluster,
  places: [MachineId],
  id: Int,
  to: MachineId,
  machine: Int,
  resource: Resource,
) {
  require is_placement(cluster, places), 0 <= id < places.size, 0 <= machine < cluster.machines.size
  claim free_on(cluster, places.with_item_at(id, to), machine, resource)
    <= free_on(cluster, places, machine, resource)
      + if machine == places[id] { need(cluster, id, resource) } else { 0 }
}

// `helper` is no help if it would free too little, or if some other copy would still be too close.
pub proof fn cannot_help(
  cluster: Cluster,
  places: [MachineId],
  marked: Set<MachineId>,
  helper: Int,
  id: Int,
) {
  require is_placement(cluster, places), 0 <= id < places.size, 0 <= helper < places.size

  spec machine = places[helper]
  spec is_useless = is_no_help(cluster, places, marked, helper, id)
  claim if not is_movable(cluster, id) or has_nowhere(cluster, places, marked, helper) {
    is_useless
  }

  claim every resource: Resource {
    if need(cluster, id, resource)
        > free_on(cluster, places, machine, resource) + need(cluster, helper, resource) {
      is_useless
    }
  }

  claim every other in 0..places.size {
    if other != helper and may_not_be_on(cluster, id, machine, other, places[other]) { is_useless }
  }

  claim if may_not_be_on(cluster, id, machine, helper, machine)
      and is_confined(cluster, places, marked, helper) {
    is_useless
  }
}

// The workload is kept apart by zone, and can only move within its own, if it can move at all.
pub spec fn is_confined(
  cluster: Cluster,
  places: [MachineId],
  marked: Set<MachineId>,
  id: Int,
) -> Bool {
  opaque
  every to in 0..cluster.machines.size {
    marked.has(to) or not can_go(cluster, places, id, to) or stays_in_zone(cluster, places, id, to)
  }
}

pub spec fn stays_in_zone(cluster: Cluster, places: [MachineId], id: Int, to: Int) -> Bool {
  cluster.services[cluster.workloads[id].service].apart == :zone
    and cluster.machines[to].zone == cluster.machines[places[id]].zone
}

// A move only gives another workload somewhere new to go by freeing room that it could use, or by
// taking a copy away.
pub proof fn goes_no_further(
  cluster: Cluster,
  places: [MachineId],
  marked: Set<MachineId>,
  moved: Int,
  to: MachineId,
  id: Int,
) {
  require is_placement(cluster, places), 0 <= id < places.size, 0 <= moved < places.size
  require to < cluster.machines.size, id != moved

  spec after = places.with_item_at(moved, to)
  spec own = cluster.workloads[id].service

  require cluster.workloads[moved].service != own or cluster.services[own].apart is none
  require marked.has(places[moved])
    or need(cluster, id, :memory) > free_on(cluster, after, places[moved], :memory)
    or need(cluster, id, :cpu) > free_on(cluster, after, places[moved], :cpu)
    or any other in 0..places.size {
      may_not_be_on(cluster, id, places[moved], other, after[other])
    }

  claim if has_nowhere(cluster, places, marked, id) { has_nowhere(cluster, after, marked, id) }
  claim if is_confined(cluster, places, marked, id) { is_confined(cluster, after, marked, id) }

  prove every machine in 0..cluster.machines.size {
    if not marked.has(machine) and can_go(cluster, after, id, machine) {
      can_go(cluster, places, id, machine)
    }
  } by {
    frees_only_its_own(cluster, places, moved, to, machine, :memory)
    frees_only_its_own(cluster, places, moved, to, machine, :cpu)  // Room means both resources.
  }
}

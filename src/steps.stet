// The two steps of a move, and a proof that a person who takes them in that order is safe.
import ./cluster { Cluster, MachineId, WorkloadId }
import ./plan { Move, Plan, places_at }
import ./safety { CopyState, Progress, can_happen, keeps_rules }

pub type Step = start(WorkloadId, MachineId) | stop(WorkloadId, MachineId)

pub data Steps { first: Step, second: Step }

pub fn of(cluster: Cluster, move: Move) -> Steps {
  require move.workload < cluster.workloads.size

  // Once both are done, the workload has moved.
  claim if move.from != move.to {
    progress(move, result, :finished) == Progress { old_copy: :absent, new_copy: :running }
  }

  // On the way, one that starts first is never down, and one that stops first never has two copies.
  claim every phase: Phase {
    copies = progress(move, result, phase)
    match cluster.service_of(move.workload).handover {
      :start_first => copies.old_copy is :running or copies.new_copy is :running
      :stop_first => copies.old_copy is :absent or copies.new_copy is :absent
    }
  }

  (start, stop) = (Step.start(move.workload, move.to), Step.stop(move.workload, move.from))
  match cluster.service_of(move.workload).handover {
    :start_first => Steps { first: start, second: stop }
    :stop_first => Steps { first: stop, second: start }
  }
}

// How far someone has got with a move. She waits for its first step before she begins the second.
type Phase = not_begun | in_first_step | between_steps | in_second_step | finished

// What the steps have done to the workload's two copies by then.
spec fn progress(move: Move, steps: Steps, phase: Phase) -> Progress {
  waiting = Progress { old_copy: :running, new_copy: :absent }
  halfway = apply(move, steps.first, true, waiting)
  match phase {
    :not_begun => waiting
    :in_first_step => apply(move, steps.first, false, waiting)
    :between_steps => halfway
    :in_second_step => apply(move, steps.second, false, halfway)
    :finished => apply(move, steps.second, true, halfway)
  }
}

// A step that names some other workload or machine does nothing for the move.
spec fn apply(move: Move, step: Step, is_done: Bool, copies: Progress) -> Progress {
  if step == :start(move.workload, move.to) {
    Progress { ..copies, new_copy: if is_done { :running } else { :starting_or_stopping } }
  } else if step == :stop(move.workload, move.from) {
    Progress { ..copies, old_copy: if is_done { :absent } else { :starting_or_stopping } }
  } else {
    copies
  }
}

// However far each of a wave's moves has got through its steps, the rules hold.
pub proof fn following_is_safe(
  rehearsed: Plan,
  wave: Size,
  phases: [Phase],
  moment: List<Progress>,
) {
  require phases.size == moment.size == rehearsed.cluster.workloads.size
  require every move in rehearsed.moves {
    if move.wave == wave {
      moment[move.workload]
        == progress(move, of(rehearsed.cluster.value, move), phases[move.workload])
    }
  }

  require every id, copies in moment {
    (any move in rehearsed.moves { move.wave == wave and move.workload == id })
      or copies == Progress { old_copy: :running, new_copy: :absent }
  }

  claim keeps_rules(
    rehearsed.cluster.value,
    places_at(rehearsed.cluster.value, rehearsed.moves, wave),
    places_at(rehearsed.cluster.value, rehearsed.moves, wave + 1),
    moment,
  )

  cluster = rehearsed.cluster.value
  before = places_at(cluster, rehearsed.moves, wave)
  after = places_at(cluster, rehearsed.moves, wave + 1)
  plan.every_wave_is_safe(rehearsed, wave)

  // Whoever follows the steps only passes through moments that the wave was proved safe for.
  prove can_happen(cluster, before, after, moment)
}

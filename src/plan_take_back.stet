// Takes one move out of a plan, and packs the others into waves again.
part of plan

pub type TakeBack =
  | taken(move: Move, rest: Frozen<Plan>)
  | no_move
  // This later move depends on it, and would otherwise break a rule.
  | refused(later: Move, breach: Breach)

// Where the workloads end up if the moves are made one at a time.
spec fn places_after(cluster: Cluster, moves: [Move]) -> [MachineId] {
  claim result.size == cluster.workloads.size

  last = moves.last() else return homes(cluster)
  earlier = places_after(cluster, moves[..moves.size - 1])
  if last.workload < earlier.size { earlier.with_item_at(last.workload, last.to) } else { earlier }
}

// The move at this position is safe by itself, once those before it are over.
spec fn is_possible(cluster: Cluster, moves: [Move], at: Int) -> Bool {
  0 <= at < moves.size
    and is_safe_in_any_order(
      cluster,
      places_after(cluster, moves[..at]),
      places_after(cluster, moves[..at + 1]),
    )
}

// The move at this position isn't possible, and the breach is a true reason.
spec fn would_cause(cluster: Cluster, moves: [Move], at: Int, breach: Breach) -> Bool {
  (move, places) = (moves[at], places_after(cluster, moves[..at]))
  not is_possible(cluster, moves, at)
    and is_placement(cluster, places)
    and is_true_of_move(cluster, places, move.workload, move.to, breach)
}

// They're the same moves in the same order, though their waves may differ.
spec fn are_alike(moves: [Move], others: [Move]) -> Bool {
  moves.size == others.size and every at, move in moves {
    move.workload == others[at].workload
      and move.from == others[at].from
      and move.to == others[at].to
  }
}

// From position `first` on, each move is in the earliest wave that those before it allow.
spec fn are_packed(cluster: Cluster, moves: [Move], first: Size) -> Bool {
  every at in first..moves.size {
    every wave in 0..moves[at].wave {
      is_too_soon(cluster, moves[..at], Move { ..moves[at], wave })
    }
  }
}

spec fn is_last_of(moves: [Move], at: Int, workload: WorkloadId) -> Bool {
  0 <= at < moves.size
    and moves[at].workload == workload
    and every later in at + 1..moves.size { moves[later].workload != workload }
}

// Works out the plan that there would be if a workload's last move had never been made.
pub fn Plan.without_last_move(self, workload: WorkloadId) -> TakeBack {
  claim (result is :no_move) == every move in @moves { move.workload != workload }
  claim every at in 0..@moves.size {
    if is_last_of(@moves, at, workload) { identical(result, @without(at)) }
  }

  @without(@moves.find_last_where(move => move.workload == workload) else return :no_move)
}

fn Plan.without(self, at: Size) -> TakeBack {
  proved require at < @moves.size and is_last_of(@moves, at, @moves[at].workload)
  spec cluster = @cluster.value
  spec others = @moves[..at] + @moves[at + 1..]
  claim result is not :no_move
  claim if result is :taken(move, rest) {
    move == @moves[at]
      and identical(rest.cluster, @cluster)
      and are_alike(rest.moves, others)
      and rest.moves[..at] == @moves[..at]
      and are_packed(cluster, rest.moves, at)
      and every made in at..others.size { is_possible(cluster, others, made) }
  }

  // A refusal names the first of the others that couldn't have been made.
  claim if result is :refused(later, breach) {
    any blocked in at..others.size {
      others[blocked] == later
        and (every made in at..blocked { is_possible(cluster, others, made) })
        and would_cause(cluster, others, blocked, breach)
    }
  }

  var rest = @first_moves(at)
  for next in at..@moves.size - 1 {
    invariant identical(rest.cluster, @cluster)
    invariant are_alike(rest.moves, others[..next])
    invariant rest.moves[..at] == @moves[..at]
    invariant are_packed(cluster, rest.moves, at)
    invariant every made in at..next { is_possible(cluster, others, made) }

    later = @moves[next + 1]
    spec before = rest
    proof waves_do_not_matter(cluster, rest.moves, others[..next], rest.wave_count())
    proof ends_within_its_moves(rest)
    proof starts_where_it_was(self, at, next)

    // allow(slow-guard): adding a move reads every workload anyway.
    _ = rest.add(later.workload, later.to) catch breach { return :refused(later, breach) }
    proof ends_with_its_last_move(before, rest, rest.moves[next])
  }

  :taken(@moves[at], Frozen.of(rest))
}

proof fn waves_do_not_matter(cluster: Cluster, moves: [Move], others: [Move], end: Int) {
  require are_alike(moves, others), every move in moves { move.wave < end }
  claim places_at(cluster, moves, end) == places_after(cluster, others)
}

proof fn others_are_unaffected(
  cluster: Cluster,
  moves: [Move],
  at: Int,
  count: Int,
  workload: Int,
) {
  require 0 <= at <= count < moves.size
  require 0 <= workload < cluster.workloads.size, workload != moves[at].workload
  claim places_after(cluster, (moves[..at] + moves[at + 1..])[..count])[workload]
    == places_after(cluster, moves[..count + 1])[workload]
  decreases count

  if count > at {
    others_are_unaffected(cluster, moves, at, count - 1, workload)
  }
}

// Without the move at `at`, another workload's move still finds it on the same machine.
proof fn starts_where_it_was(plan: Plan, at: Size, next: Size) {
  require at <= next < plan.moves.size - 1, plan.moves[next + 1].workload != plan.moves[at].workload

  spec cluster = plan.cluster.value
  spec move = plan.moves[next + 1]
  claim places_after(cluster, (plan.moves[..at] + plan.moves[at + 1..])[..next])[move.workload]
    == move.from

  earlier = plan.moves[..next + 1]
  prove is_carried_out(cluster, plan.moves[..next + 2], move)
  stays_put(cluster, earlier, move.workload, move.wave, plan.moves.size)
  waves_do_not_matter(cluster, earlier, earlier, plan.moves.size)
  others_are_unaffected(cluster, plan.moves, at, next, move.workload)
}

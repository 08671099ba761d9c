// Takes one move out of a plan, and packs the others into waves again.
part of plan

pub type TakeBack =
  | taken(move: Move, rest: Frozen<Plan>)
  | no_move
  // This later move depends on it, and would otherwise break a rule.
  | refused(later: Move, breach: Breach)

// Works out the plan that there would be if a workload's last move had never been made.
pub fn Plan.without_last_move(self, workload: WorkloadId) -> TakeBack {
  at = @moves.find_last_where(move => move.workload == workload) else return :no_move
  var rest = Plan { cluster: @cluster, moves: @moves[..at] }
  for later in @moves[at + 1..] {
    // allow(slow-guard): adding a move reads every workload anyway.
    _ = rest.add(later.workload, later.to) catch breach { return :refused(later, breach) }
  }

  :taken(@moves[at], Frozen.of(rest))
}

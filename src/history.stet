// What the operator has done to the plan, as the changes that she can undo and redo.
//
// A Plan keeps nothing that was undone. Undoing or redoing puts another Plan in its place, and
// since every Plan is safe, neither has anything to check.
import ./cluster { WorkloadId }
import ./plan { Move, Plan }

// The moves that one press of `a` added: how many, and whose came first and last.
pub data Press { count: Size, first: WorkloadId, last: WorkloadId }

pub type Change =
  | moved(Move)
  | planned(Press)
  // The others only add moves. This may alter any later move's wave, so it keeps the earlier plan.
  | took_back(move: Move, before: Frozen<Plan>)

// A change that can be redone, and the plan that it had made. Plans share their cluster, so this
// costs a copy of the moves, until the change is redone or another is made.
pub data Undone { change: Change, after: Frozen<Plan> }

// Each list has its next change last.
pub type History { done: List<Change> = [], pub readonly undone: List<Undone> = [] }

pub fn History.new() -> History { History {} }

// A new change leaves nothing to redo.
pub fn History.record(edit self, take change: Change) {
  claim @undone.is_empty()

  @done.push(change)
  @undone.clear()
}

// Puts the plan back as it was before the latest change.
pub fn History.undo(edit self, edit plan: Plan) -> Change? {
  claim identical(result, (old @done).last())
  claim match result {
    none => identical(plan, old plan)
    some(:moved(_)) => is_cut_short(plan, old plan, 1)
    some(:planned(press)) => is_cut_short(plan, old plan, press.count)
    some(:took_back(_, before)) => identical(plan, before.value)
  }

  claim if result is some(change) {
    identical(@undone, old @undone + [Undone { change, after: Frozen.of(old plan) }])
  } else {
    identical(@undone, old @undone)
  }

  change = try @done.pop()
  earlier = match change {
    :moved(_) => plan.first_moves(plan.moves.size - 1)
    :planned(press) => plan.first_moves(plan.moves.size - press.count)
    :took_back(_, before) => copy before.value
  }

  @undone.push(Undone { change, after: Frozen.of(replace(edit plan, earlier)) })
  change
}

// `plan` is `whole` without this many of its last moves.
spec fn is_cut_short(plan: Plan, whole: Plan, count: Size) -> Bool {
  identical(plan.cluster, whole.cluster)
    and count <= whole.moves.size
    and plan.moves == whole.moves[..whole.moves.size - count]
}

// Puts the plan back as it was before the latest undo.
pub fn History.redo(edit self, edit plan: Plan) -> Change? {
  claim identical(@undone, (old @undone)[..max((old @undone).size - 1, 0)])
  claim if (old @undone).last() is some(next) {
    identical(result, next.change) and identical(plan, next.after.value)
  } else {
    result is none and identical(plan, old plan)
  }

  Undone { change, after } = try @undone.pop()
  plan = after.value
  @done.push(change)
  change
}

// A change that's undone can always be redone, which leaves the plan exactly as it was.
pub fn redo_reverses_undo(history: History, plan: Plan) -> ProofOnly<Bool> {
  require not history.done.is_empty()
  claim result

  var steps = copy history, changed = copy plan
  _ = steps.undo(edit changed)
  _ = steps.redo(edit changed)
  proof_only(identical(changed, plan) and identical(steps, history))
}

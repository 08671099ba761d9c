// What the operator has done to the plan, as the changes that she can undo and redo.
import ./cluster { WorkloadId }
import ./plan { Move, Plan }

// The moves that one press of `a` added: how many, and whose came first and last.
pub data Press { count: Size, first: WorkloadId, last: WorkloadId }

pub type Change =
  | moved(Move)
  | planned(Press)
  // This may alter any later move's wave, so it keeps a whole plan: the one from before it while
  // it's done, and the one from after it while it's undone.
  | took_back(move: Move, other: Frozen<Plan>)

// Each list has its next change last.
pub type History { done: List<Change> = [], pub readonly undone: List<Change> = [] }

pub fn History.new() -> History { History {} }

// A new change leaves nothing to redo.
pub fn History.record(edit self, take change: Change) {
  @done.push(change)
  @undone.clear()
}

pub fn History.undo(edit self, edit plan: Plan) -> Change? {
  var change = try @done.pop()
  match edit change {
    :moved(_) => _ = plan.undo()
    :planned(press) => for _ in 0..press.count { _ = plan.undo() }
    :took_back(_, other) => exchange(edit plan, edit other)
  }

  @undone.push(change)
  change
}

pub fn History.redo(edit self, edit plan: Plan) -> Change? {
  var change = try @undone.pop()
  match edit change {
    :moved(_) => _ = plan.redo()
    :planned(press) => for _ in 0..press.count { _ = plan.redo() }
    :took_back(_, other) => exchange(edit plan, edit other)
  }

  @done.push(change)
  change
}

// The plan that's put away keeps its undone moves, so they can be redone once it's back.
fn exchange(edit plan: Plan, edit other: Frozen<Plan>) {
  (plan, other) = (copy other.value, Frozen.of(plan))
}

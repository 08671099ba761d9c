// What the operator has done to the plan, as the changes that she can undo and redo.
import ./cluster { WorkloadId }
import ./plan { Move, Plan }

// The moves that one press of `a` added: how many, and whose came first and last.
pub data Press { count: Size, first: WorkloadId, last: WorkloadId }

pub type Change = moved(Move) | planned(Press)

// Each list has its next change last.
pub type History { done: List<Change> = [], undone: List<Change> = [] }

pub fn History.new() -> History { History {} }

// A new change leaves nothing to redo.
pub fn History.record(edit self, take change: Change) {
  @done.push(change)
  @undone.clear()
}

pub fn History.undo(edit self, edit plan: Plan) -> Change? {
  change = try @done.pop()
  match change {
    :moved(_) => _ = plan.undo()
    :planned(press) => for _ in 0..press.count { _ = plan.undo() }
  }

  @undone.push(change)
  change
}

pub fn History.redo(edit self, edit plan: Plan) -> Change? {
  change = try @undone.pop()
  match change {
    :moved(_) => _ = plan.redo()
    :planned(press) => for _ in 0..press.count { _ = plan.redo() }
  }

  @done.push(change)
  change
}

import ./cluster { Amounts, MachineId }
import ./samples { one_service }

fn make_move(edit history: History, edit plan: Plan, id: WorkloadId, to: MachineId) -> Change {
  change = Change.moved(plan.add(id, to))
  history.record(change)
  change
}

test "moves are redone in their own waves, even after a refusal, until another is made" {
  var plan = Plan.new(one_service([0, 1], needs: Amounts { memory_mib: 6, cpu_millis: 1 }))
  var history = History.new()
  first = make_move(edit history, edit plan, 1, 2)
  second = make_move(edit history, edit plan, 0, 1)
  expect history.redo(edit plan) is none
  expect history.undo(edit plan) == second and history.undo(edit plan) == first
  expect plan.moves.is_empty() and history.undo(edit plan) is none

  expect make_move(edit history, edit plan, 0, 1) fails _
  expect history.redo(edit plan) == first and history.redo(edit plan) == second
  expect plan.moves.map(move => move.wave) == [0, 1]

  _ = history.undo(edit plan)
  _ = make_move(edit history, edit plan, 0, 3)
  expect history.redo(edit plan) is none
}

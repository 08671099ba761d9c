import ./cluster { Amounts, Apart }
import ./samples { one_service, plan_of }

const large = Amounts { memory_mib: 6, cpu_millis: 1 }

fn waves_of(take cluster: Cluster, moves: [(WorkloadId, MachineId)]) -> List<Size> {
  plan_of(cluster, moves).moves.map(move => move.wave)
}

test "moves that don't affect each other share a wave" {
  expect waves_of(one_service([0, 0, 0], required: 3), [(0, 1), (1, 1), (2, 2)]) == [0, 0, 0]
}

test "a move waits for the room that it needs, and later moves don't wait for it" {
  expect waves_of(one_service([0, 1], needs: large), [(1, 2), (0, 1)]) == [0, 1]

  small = Amounts { memory_mib: 4, cpu_millis: 1 }
  expect waves_of(one_service([0, 0, 1, 1], needs: small), [(2, 2), (0, 1), (1, 3)]) == [0, 1, 0]
}

test "no more workloads stop at once than the service can spare" {
  cluster = one_service([0, 0, 0, 0], :stop_first, required: 2)
  expect waves_of(cluster, [(0, 1), (1, 1), (2, 1), (3, 1)]) == [0, 0, 1, 1]
}

test "a swap goes through a spare machine, one wave at a time" {
  expect waves_of(one_service([0, 1], needs: large), [(0, 2), (1, 0), (0, 1)]) == [0, 1, 2]
}

test "a move doesn't take room that a later wave passes through" {
  // w0 goes by way of m3, which is empty in wave 0 but has to stay free until it has left.
  moves: List<(WorkloadId, MachineId)> = [(0, 2), (0, 3), (0, 2), (1, 3)]
  expect waves_of(one_service([0, 1], needs: large), moves) == [0, 1, 2, 3]
}

test "a refused move changes nothing, and neither does one that's undone" {
  var plan = Plan.new(one_service([0, 1], needs: large))
  expect plan.add(0, 1) fails :over_capacity(1, :memory, 2)
  expect plan.moves.is_empty()

  move = plan.add(0, 2)
  expect plan.final_placement() == [2, 1] and plan.moves == [move]
  undone = plan.first_moves(0)
  expect undone.final_placement() == [0, 1] and undone.wave_count() == 0
}

test "a workload that stops first can't move if its service has none to spare" {
  var plan = Plan.new(one_service([0], :stop_first, required: 1))
  expect plan.add(0, 1) fails :below_strength(0, 0)
}

test "a short service's workloads move together if they start first, and not at all otherwise" {
  expect waves_of(one_service([0, 0], required: 3), [(0, 1), (1, 2)]) == [0, 0]

  var plan = Plan.new(one_service([0, 0], :stop_first, required: 3))
  expect plan.add(0, 1) fails :below_strength(0, 1)
  expect plan.destinations(0).is_empty()
}

test "there's no plan for a cluster that breaks a rule already" {
  expect Plan.new(one_service([0, 0], needs: large)) fails :over_capacity(0, :memory, 2)
}

test "a machine is empty from the end of the last wave that something leaves it in" {
  var plan = Plan.new(one_service([0, 1]))
  for (workload, to) in [(0, 2), (1, 2), (0, 1), (0, 2)] { _ = plan.add(workload, to) }
  expect [0, 1, 2, 3].map(machine => plan.empty_from(machine)) == [1, 3, none, 0]
  expect [0, 1, 2, 3].map(wave => plan.moves_in(wave).size) == [2, 1, 1, 0]
}

test "only a workload's last move is taken back, and what waited for it comes earlier" {
  plan = plan_of(one_service([0, 0, 0], :stop_first, required: 2), [(0, 1), (0, 2), (1, 3)])
  expect plan.without_last_move(0) is :taken(move, rest)
    and move == Move { workload: 0, from: 1, to: 2, wave: 1 }
    and rest.moves == [plan.moves[0], Move { workload: 1, from: 0, to: 3, wave: 1 }]
  expect plan.without_last_move(2) is :no_move
}

test "a move comes later if the one that's taken back had made its room sooner" {
  half = Amounts { memory_mib: 5, cpu_millis: 1 }
  plan = plan_of(one_service([0, 0, 1], needs: half), [(0, 2), (1, 3), (1, 0), (1, 3), (2, 0)])
  expect plan.moves.map(move => move.wave) == [0, 0, 1, 2, 1]
  expect plan.without_last_move(0) is :taken(_, rest)
    and rest.moves.map(move => move.wave) == [0, 1, 2, 3]
}

test "a move can't be taken back if a later one needs its room, even on the way elsewhere" {
  var plan = plan_of(one_service([0, 1], needs: large), [(1, 2), (0, 1)])
  if each(false, true) { _ = plan.add(0, 3) }
  expect plan.without_last_move(1) == :refused(plan.moves[1], :over_capacity(1, :memory, 2))
}

test "a move can't be taken back if another copy has since come too close to where it began" {
  (apart, to) = each((Apart.machine, 0), (Apart.zone, 1))
  var cluster = one_service([0, 2], apart: apart)
  cluster.machines[3].zone = "another"
  plan = plan_of(cluster, [(0, 3), (1, to)])
  expect plan.without_last_move(0) == :refused(plan.moves[1], :too_close(1, 0))
}

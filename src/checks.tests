import ./cluster { Amounts }
import ./samples { one_service }

const half = Amounts { memory_mib: 5, cpu_millis: 1 }
const most = Amounts { memory_mib: 6, cpu_millis: 1 }

test "a machine may be filled exactly, and no further" {
  expect breach_by(one_service([0, 1], needs: half), [0, 1], [1, 1], 0) is none
  expect breach_by(one_service([0, 1], needs: most), [0, 1], [1, 1], 0)
    == :over_capacity(1, :memory, 2)

  busy = Amounts { memory_mib: 1, cpu_millis: 7 }
  expect breach_by(one_service([0, 1], needs: busy), [0, 1], [1, 1], 0)
    == :over_capacity(1, :cpu, 4)
}

test "room isn't free until the wave that frees it is over" {
  cluster = one_service([0, 1], each(:start_first, :stop_first), needs: most)
  expect breach_by(cluster, [0, 1], [1, 2], 0) == :over_capacity(1, :memory, 2)
}

test "workloads that stop first may all be down at once" {
  cluster = one_service([0, 0, 0], :stop_first, required: 2)
  expect breach_by(cluster, [0, 0, 0], [1, 0, 0], 0) is none
  expect breach_by(cluster, [0, 0, 0], [1, 1, 0], 0) == :below_strength(0, 1)
}

test "workloads that start first are never down" {
  expect breach_by(one_service([0, 0], required: 2), [0, 0], [1, 1], 0) is none
}

test "a workload can't join another that is staying, leaving or arriving" {
  cluster = one_service([0, 1], apart: :machine)
  expect breach_by(cluster, [0, 1], [1, 1], 0) == :too_close(0, 1)
  expect breach_by(cluster, [0, 1], [1, 2], 0) == :too_close(0, 1)
  expect breach_by(cluster, [0, 1], [2, 2], 0) == :too_close(0, 1)
  expect breach_by(cluster, [0, 1], [2, 3], 0) is none
}

test "a workload may move within its own zone, but not into another's" {
  cluster = one_service([0, 2], apart: :zone)
  expect breach_by(cluster, [0, 2], [1, 2], 0) is none
  expect breach_by(cluster, [0, 2], [3, 2], 0) == :too_close(0, 1)
}

test "a cluster can break a rule before anything moves" {
  expect breach_at_rest(one_service([0, 0], required: 2, needs: half)) is none
  expect breach_at_rest(one_service([3, 3], needs: most)) == :over_capacity(3, :memory, 2)
  expect breach_at_rest(one_service([], required: 1)) is none
  expect breach_at_rest(one_service([0, 1, 0], apart: :machine)) == :too_close(2, 0)
  expect breach_at_rest(one_service([0, 1], apart: :zone)) == :too_close(1, 0)
}

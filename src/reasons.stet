// What it means for the reason given for a refusal to be true. Only claims use this module.
import ./checks { Breach }
import ./cluster { Cluster, MachineId, Resource }
import ./safety { copies, homes, is_placement, may_not_be_on, must_keep, need }
import ./worst_case { is_safe_at_worst, least_running, may_meet, most_used }

// The breach is what would happen if `workload` went to `to` while the others stayed in `places`.
pub spec fn is_true_of_move(
  cluster: Cluster,
  places: [MachineId],
  workload: Int,
  to: MachineId,
  breach: Breach,
) -> Bool {
  match breach {
    :over_capacity(machine, resource, excess) => machine == to
      and excess > 0
      and load(cluster, places, to, resource) + need(cluster, workload, resource)
        == capacity(cluster, to, resource) + excess
    :below_strength(service, running) => service == cluster.workloads[workload].service
      and cluster.services[service].handover is :stop_first
      and running == copies(cluster, service) - 1
      and running < cluster.services[service].required
    :too_close(moved, other) => moved == workload
      and other < cluster.workloads.size
      and may_not_be_on(cluster, workload, to, other, places[other])
  }
}

// The breach is there in the snapshot, before anything has moved.
pub spec fn is_true_of_snapshot(cluster: Cluster, breach: Breach) -> Bool {
  match breach {
    :over_capacity(machine, resource, excess) => machine < cluster.machines.size
      and excess > 0
      and load(cluster, homes(cluster), machine, resource)
        == capacity(cluster, machine, resource) + excess
    :below_strength(_, _) => false  // A short service is no reason to refuse a snapshot.
    :too_close(one, other) => one < cluster.workloads.size
      and other < cluster.workloads.size
      and may_not_be_on(cluster, one, homes(cluster)[one], other, homes(cluster)[other])
  }
}

spec fn load(cluster: Cluster, places: [MachineId], machine: Int, resource: Resource) -> Int {
  range_list(0, cluster.workloads.size)
    .sum(id => if places[id] == machine { need(cluster, id, resource) } else { 0 })
}

spec fn capacity(cluster: Cluster, machine: Int, resource: Resource) -> Int {
  amounts = cluster.machines[machine].capacity
  if resource is :memory { amounts.memory_mib } else { amounts.cpu_millis }
}

// The breach is a part of a wave's worst case. This is how the checks find it.
pub spec fn is_true_at_worst(
  cluster: Cluster,
  before: [MachineId],
  after: [MachineId],
  breach: Breach,
) -> Bool {
  count = cluster.workloads.size
  match breach {
    :over_capacity(machine, resource, excess) => machine < cluster.machines.size
      and excess > 0
      and most_used(cluster, before, after, machine, resource, count)
        == capacity(cluster, machine, resource) + excess
    :below_strength(service, running) => service < cluster.services.size
      and running == least_running(cluster, before, after, service, count)
      and running < must_keep(cluster, service)
    :too_close(one, other) =>
      one < count and other < count and may_meet(cluster, before, after, one, other)
  }
}

// If all was well until one workload moved, then that move is to blame.
pub proof fn move_is_to_blame(
  cluster: Cluster,
  places: [MachineId],
  workload: Int,
  to: MachineId,
  breach: Breach,
) {
  require is_safe_at_worst(cluster, places, places)
  require 0 <= workload < cluster.workloads.size, to < cluster.machines.size
  require is_true_at_worst(cluster, places, places.with_item_at(workload, to), breach)
  require if breach is :too_close(one, _) { one == workload }
  claim is_true_of_move(cluster, places, workload, to, breach)
}

// Finds the services that are below strength before anything has moved.
import ./cluster { Cluster, ServiceId }
import ./safety { copies, is_short }

pub data Shortage { service: ServiceId, running: Size }

// The list has every short service and no other, in the snapshot's order, with its true number.
pub spec fn are_exact(cluster: Cluster, listed: [Shortage]) -> Bool {
  (every shortage in listed {
    shortage.service < cluster.services.size
      and is_short(cluster, shortage.service)
      and shortage.running == copies(cluster, shortage.service)
  })
    and (every id in 0..cluster.services.size {
      if is_short(cluster, id) {
        any shortage in listed { shortage.service == id }
      }
    })
    and every at in 1..listed.size { listed[at - 1].service < listed[at].service }
}

// Calling `copy_count` for each service would take quadratic time.
pub fn of(cluster: Cluster) -> List<Shortage> {
  claim are_exact(cluster, result)

  var running = List.filled(cluster.services.size, 0)
  for id in 0..cluster.workloads.size {
    invariant every service in 0..running.size {
      running[service] == cluster.workloads[..id].count(workload => workload.service == service)
    }

    running[cluster.workloads[id].service] += 1
  }

  var found = List<Shortage>()
  for id, service in cluster.services {
    if running[id] < service.required { found.push(Shortage { service: id, running: running[id] }) }
  }

  found
}

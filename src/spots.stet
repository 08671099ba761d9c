// When two copies of a service are too close.
//
// A *spot* is what only one copy of a service may be in: a machine or a zone, as its `apart` says.
// Each copy *holds* the spot that it's in, and two are *too close* if they hold the same one. A
// workload's *rivals* are the other copies that it's kept apart from.
//
// A Spot has a zone's name, which is slow to copy and to look up. So for speed, `is_same_spot`
// compares two without making them, and survey.stet numbers them.
import ./cluster { Cluster, MachineId, ServiceId }

pub type Spot = machine(ServiceId, MachineId) | zone(ServiceId, Text?)

// Returns the spot that a copy would hold on a machine, or none if its service isn't kept apart.
pub fn spot_on(cluster: Cluster, service: ServiceId, machine: MachineId) -> Spot? {
  match try cluster.services[service].apart {
    :machine => :machine(service, machine)
    :zone => :zone(service, cluster.machines[machine].zone)
  }
}

pub fn is_same_spot(
  cluster: Cluster,
  service: ServiceId,
  one: MachineId,
  other: MachineId,
) -> Bool {
  claim result
    == (spot_on(cluster, service, one) is some(spot) and spot_on(cluster, service, other) == spot)

  match cluster.services[service].apart {
    none => false
    some(:machine) => one == other
    some(:zone) => cluster.machines[one].zone == cluster.machines[other].zone
  }
}

// A cluster as the snapshot found it: its machines, its services and their workloads.

// These are positions in a Cluster's lists.
pub type MachineId = Size
pub type ServiceId = Size
pub type WorkloadId = Size

pub type Resource = memory | cpu

pub data Amounts { memory_mib: u32, cpu_millis: u32 }

pub fn Amounts.of(self, resource: Resource) -> u32 {
  match resource {
    :memory => @memory_mib
    :cpu => @cpu_millis
  }
}

// How a workload moves: by starting its new copy before the old one stops, or the other way round.
pub type Handover = start_first | stop_first

// What no two workloads of a service may share.
pub type Apart = machine | zone

pub data Machine { name: Text, zone: Text?, capacity: Amounts }

// `required` is how many of the service's workloads have to be running at every moment. A
// service is *short* if the snapshot has fewer than that, and then it has to keep all that it has.
pub data Service { name: Text, required: Size, handover: Handover, apart: Apart? }

// One copy of a service. `home` is where it runs before any move, and for good if it's pinned.
pub data Workload {
  name: Text,
  service: ServiceId,
  home: MachineId,
  needs: Amounts,
  is_pinned: Bool = false,
}

pub data Cluster { machines: List<Machine>, services: List<Service>, workloads: List<Workload> }
  where every workload in workloads {
    workload.service < services.size and workload.home < machines.size
  }

pub fn Cluster.service_of(self, workload: WorkloadId) -> read Service {
  @services[@workloads[workload].service]
}

pub fn Cluster.copy_count(self, service: ServiceId) -> Size {
  @workloads.count(workload => workload.service == service)
}

// A *placement* has a machine for each workload. This is the one that the snapshot has.
pub fn Cluster.homes(self) -> List<MachineId> { @workloads.map(workload => workload.home) }

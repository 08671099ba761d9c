// Small clusters and plans for tests.
import tasks
import ./cluster {
  Amounts, Apart, Cluster, Handover, Machine, MachineId, Resource, Service, Workload, WorkloadId,
}
import ./keyboard { Keyboard }
import ./plan { Plan }
import ./snapshot { Snapshot }

// Makes machines m0, m1 and so on, each with this much memory and processor. The first two are in
// one zone, the next two in another, and so on.
pub fn machines(count: Size, room: u32) -> List<Machine> {
  List.filled_by(count, id => Machine {
    name: "m{id}",
    zone: "z{id / 2}",
    capacity: Amounts { memory_mib: room, cpu_millis: room },
  })
}

// A cluster of four machines with room for 10, and one service with a workload in each of `homes`.
pub fn one_service(
  homes: [MachineId],
  handover: Handover = :start_first,
  required: Size = 0,
  apart: Apart? = none,
  needs: Amounts = Amounts { memory_mib: 1, cpu_millis: 1 },
) -> Cluster {
  Cluster {
    machines: machines(4, 10),
    services: [Service { name: "s", required, handover, apart }],
    workloads: List.filled_by(homes.size, id => Workload {
      name: "w{id}",
      service: 0,
      home: homes[id],
      needs,
    }),
  }
}

// Makes each move, given as a workload and a machine.
pub fn plan_of(take cluster: Cluster, moves: [(WorkloadId, MachineId)]) -> Plan {
  var plan = Plan.new(cluster)
  for (workload, to) in moves { _ = plan.add(workload, to) }
  plan
}

pub const example_json: [u8] = embed "../examples/cluster.json"

// The snapshot that README.md walks through.
pub fn example() -> Snapshot { snapshot.parse(example_json) }

// Returns the example's text with each of these replacements made, and some workloads left out.
pub fn edited_example(edits: [(Str, Str)] = [], without: [Str] = []) -> Text {
  whole = example_json.utf8_lossy()
  var text = whole.lines().filter(line => not without.any(name => line.contains(name))).join("\n")
  for (from, to) in edits {
    expect text.contains(from)
    text = text.replace(from, to)
  }

  text
}

// Returns the example's text, with `pinned` set to this value for some workloads.
pub fn pinned_example(names: [Str], value: Str = "true") -> Text {
  var text = edited_example()
  for name in names {
    text = text.replace("\"{name}\",", "\"{name}\", \"pinned\": {value},")
  }

  text
}

// Reads an amount such as "300Mi", "1.5Gi" or "0.25" as a person would. A float holds all of these
// closely enough.
pub fn read_amount(resource: Resource, text: Str) -> Int? {
  if resource is :cpu { return (try text.to_float() * 1000.0).round().to_int() }
  if text.strip_suffix("Mi") is some(mib) { return mib.to_int() }
  gib = try (try text.strip_suffix("Gi")).to_float()
  (gib * 1024.0).round().to_int()
}

// A keyboard on which nobody presses Ctrl-C.
pub data Undisturbed {}

pub Undisturbed is Keyboard {
  fn wait_for_interruption(self) -> Keyboard.wait_for_interruption {
    _ = tasks.sleep(forever)
    :canceled
  }
}

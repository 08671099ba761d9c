// Reads a snapshot, which README.md describes.
import json { Json }
import unicode
import ./cluster { Amounts, Apart, Cluster, Handover, Machine, MachineId, Service, Workload }
import ./plan { Plan }
import ./wording

// `plan` has no moves yet. `draining` has the machines that the operator has to empty.
pub data Snapshot { plan: Plan, draining: Set<MachineId> }

pub data Invalid { reason: Text }

// A line break in a name could pass for a step of the runbook.
type Name = Text where not it.is_blank() and is_printable(it), "must be printable, and not blank"

fn is_printable(text: Str) -> Bool { not text.char_list().any(char => char.is_unsafe_to_print()) }

data Document is Json {
  zones: List<Name>?,
  machines: List<MachineEntry>,
  services: List<ServiceEntry>,
  workloads: List<WorkloadEntry>,
}

data MachineEntry { name: Name, zone: Name?, memory_mib: u32, cpu_millis: u32, drain: Bool = false }
data ServiceEntry { name: Name, required: Size, handover: Handover, apart: Apart? }

data WorkloadEntry {
  name: Name,
  service: Name,
  machine: Name,
  memory_mib: u32,
  cpu_millis: u32,
  pinned: Bool?,
}

pub fn parse(source: [u8]) -> Snapshot {
  // Reading is strict, so that a misspelled rule isn't silently dropped.
  document = json.decode_strict<Document>(source) catch e { fail Invalid { reason: "{e}" } }
  loaded = to_cluster(document)
  start = Plan.new(loaded) catch breach {
    fail Invalid { reason: "it already has {wording.breach(loaded, breach)}" }
  }

  var draining = Set<MachineId>()
  for id, machine in document.machines {
    if machine.drain { draining.add(id) }
  }

  Snapshot { plan: start, draining }
}

fn to_cluster(document: Document) -> Cluster {
  if document.machines.is_empty() { fail Invalid { reason: "it has no machines" } }
  check_zones_are_listed(document)
  check_no_zone_is_missing(document)
  check_names("zones", Set.of(document.machines.filter_map(entry => entry.zone)).keys())
  machine_ids = ids_by_name("machines", document.machines.map(entry => entry.name))
  service_ids = ids_by_name("services", document.services.map(entry => entry.name))
  check_names("workloads", document.workloads.map(entry => entry.name))

  Cluster {
    machines: document.machines.map(entry => Machine {
      name: entry.name,
      zone: entry.zone,
      capacity: Amounts { memory_mib: entry.memory_mib, cpu_millis: entry.cpu_millis },
    }),
    services: document.services.map(entry => Service {
      name: entry.name,
      required: entry.required,
      handover: entry.handover,
      apart: entry.apart,
    }),
    workloads: document.workloads.map(entry => Workload {
      name: entry.name,
      service: service_ids.get(entry.service)
        else fail unknown(entry.name, "service", entry.service),
      home: machine_ids.get(entry.machine) else fail unknown(entry.name, "machine", entry.machine),
      needs: Amounts { memory_mib: entry.memory_mib, cpu_millis: entry.cpu_millis },
      is_pinned: entry.pinned == true,
    }),
  }
}

// Without a list, a mistyped zone is a zone of its own.
fn check_zones_are_listed(document: Document) {
  zones = document.zones else return
  check_names("zones", zones)
  listed = Set.of(zones)
  for machine in document.machines {
    if machine.zone is some(zone) and not listed.has(zone) {
      fail unknown(machine.name, "zone", "\"{zone}\"")  // The quotes show a stray space.
    }
  }
}

// A machine with no zone might be in any of them.
fn check_no_zone_is_missing(document: Document) {
  service = document.services.first_where(entry => entry.apart == :zone) else return
  machine = document.machines.first_where(entry => entry.zone is none) else return
  fail Invalid { reason: "{service.name} is kept apart by zone, but {machine.name} has no zone" }
}

fn ids_by_name(kind: Str, names: [Name]) -> Map<Text, Size> {
  check_names(kind, names)
  var ids = Map<Text, Size>()
  for id, name in names { ids[name] = id }
  ids
}

// If "east" and "east " were two zones, copies could meet in what she takes for one.
fn check_names(kind: Str, names: [Name]) {
  var seen = Map<Text, Name>()
  for name in names {
    key = appearance(name)
    if seen.get(key) is some(other) {
      if other == name { fail Invalid { reason: "two {kind} are named {name}" } }
      fail Invalid { reason: "the {kind} \"{other}\" and \"{name}\" look like one" }
    }

    seen[key] = name
  }
}

// Leaves out case, extra spaces, invisible characters and how accents were typed.
fn appearance(name: Str) -> Text {
  visible = unicode.split_where(name, char => unicode.is_default_ignorable(char)).join("")
  unicode.name_key(unicode.words(visible).join(" "))
}

// `referrer` is the workload or the machine that gives the name.
fn unknown(referrer: Str, kind: Str, name: Str) -> Invalid {
  Invalid { reason: "{referrer} names the {kind} {name}, which isn't listed" }
}

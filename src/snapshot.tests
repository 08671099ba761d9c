import ./samples

const small = `
  {
    "machines": [
      {"name": "ash", "zone": "east", "memory_mib": 2048, "cpu_millis": 1000},
      {"name": "elm", "zone": "west", "memory_mib": 1024, "cpu_millis": 500, "drain": true}
    ],
    "services": [{"name": "db", "required": 1, "handover": "stop_first", "apart": "zone"}],
    "workloads": [
      {"name": "db-1", "service": "db", "machine": "elm", "memory_mib": 600, "cpu_millis": 200},
      {"name": "db-2", "service": "db", "machine": "ash", "memory_mib": 700, "cpu_millis": 300}
    ]
  }
  `

// Returns why the small snapshot is refused after one edit.
fn reason_after(from: Str, to: Str) -> Text {
  _ = parse(small.replace(from, to)) catch invalid { return invalid.reason }
  "accepted"
}

test "every field reaches the cluster" {
  loaded = parse(small)
  expect loaded.draining.keys() == [1]
  expect loaded.plan.cluster.value == Cluster {
    machines: [
      Machine {
        name: "ash",
        zone: "east",
        capacity: Amounts { memory_mib: 2048, cpu_millis: 1000 },
      },
      Machine {
        name: "elm",
        zone: "west",
        capacity: Amounts { memory_mib: 1024, cpu_millis: 500 },
      },
    ],
    services: [Service { name: "db", required: 1, handover: :stop_first, apart: :zone }],
    workloads: [
      Workload {
        name: "db-1",
        service: 0,
        home: 1,
        needs: Amounts { memory_mib: 600, cpu_millis: 200 },
      },
      Workload {
        name: "db-2",
        service: 0,
        home: 0,
        needs: Amounts { memory_mib: 700, cpu_millis: 300 },
      },
    ],
  }
}

test "the example loads" { expect samples.example().draining.keys() == [0, 2] }

test "a snapshot that already breaks a rule is refused" {
  expect reason_after("600", "1025") == "it already has elm over capacity by 1Mi of memory"
  expect reason_after("300", "1250") == "it already has ash over capacity by 0.25 CPU"
  expect reason_after("west", "east") == "it already has db-2 and db-1 in one zone"
}

test "a short service loads, with its own required number" {
  loaded = parse(small.replace(`"required": 1`, `"required": 3`))
  expect loaded.plan.cluster.services[0].required == 3
}

test "names have to be unique, and to refer to something" {
  expect reason_after("elm", "ash") == "two machines are named ash"
  expect reason_after("db-2", "db-1") == "two workloads are named db-1"
  expect reason_after(`"zone"}`, `"zone"}, {"name": "db", "required": 0, "handover": "stop_first"}`)
    == "two services are named db"
  expect reason_after(`"machine": "elm"`, `"machine": "oak"`)
    == "db-1 names the machine oak, which isn't listed"
  expect reason_after(`"name": "db"`, `"name": "sql"`)
    == "db-1 names the service db, which isn't listed"
}

test "a rule that's misspelled, repeated or incomplete isn't dropped" {
  expect reason_after(`"apart"`, `"appart"`).contains("appart")
  expect reason_after(`"apart": "zone"`, `"apart": "rack"`).contains("services[0].apart")
  expect reason_after(`"required": 1`, `"required": 1, "required": 0`).contains("required")
  expect reason_after(`"handover": "stop_first", `, "").contains("handover")
  expect reason_after(`"zone": "west", `, "") == "db is kept apart by zone, but elm has no zone"
}

test "numbers and names are checked as they come in" {
  expect reason_after("600", each("-1", "1.5", "4294967296")).contains("workloads[0].memory_mib")
  expect reason_after("db-1", each("", " ", `a\nb`, `\u001b[2J`)).contains("must be printable")
}

test "there has to be a machine" {
  expect parse(`{"machines": [], "services": [], "workloads": []}`) fails Invalid {
    reason: "it has no machines",
  }
}

test "a stray space doesn't make a second zone" {
  expect reason_after("west", "east ") == `the zones "east" and "east " look like one`
}

// Each pair is one name to a person, though not to a comparison of bytes.
const look_alikes: List<(Text, Text)> = [
  ("east", "east "),
  ("east", " east"),
  ("east", "East"),
  ("east", "east\u{a0}"),
  ("east", "ea\u{200b}st"),
  ("east", "\u{feff}east"),
  ("east", "ea\u{ad}st"),
  ("far east", "far  east"),
  ("far east", "far\u{a0}east"),
  ("z\u{fc}rich", "zu\u{308}rich"),
]

const told_apart: List<(Text, Text)> = [
  ("east", "east-2"),
  ("east 1", "east1"),
  ("zurich", "z\u{fc}rich"),
  ("東京", "京都"),
]

type Named = machine | zone | service | workload

// Returns a snapshot that keeps its rules, in which two things of one kind have these names.
fn with_names(kind: Named, first: Str, second: Str) -> Text {
  (one, other) = match kind {
    :machine => ("ash", "elm")
    :zone => ("east", "west")
    :service => ("db", "spare")
    :workload => ("db-1", "db-2")
  }

  small
    .replace(`"zone"}`, `"zone"}, {"name": "spare", "required": 0, "handover": "stop_first"}`)
    .replace("\"{one}\"", "\"{first}\"")
    .replace("\"{other}\"", "\"{second}\"")
}

test "no two names of a kind may look alike" {
  (first, second) = each(look_alikes)
  expect parse(with_names(each(Named.all), first, second)) fails Invalid { .. }
}

test "names that a person can tell apart are accepted" {
  (first, second) = each(told_apart)
  expect parse(with_names(each(Named.all), first, second)).plan.cluster.workloads.size == 2
}

// Returns why a snapshot is refused once it lists these zones.
fn reason_with_zones(zones: Str, source: Str = small) -> Text {
  _ = parse(source.replace(`"machines"`, "\"zones\": {zones}, \"machines\"")) catch invalid {
    return invalid.reason
  }

  "accepted"
}

test "a list of zones changes nothing about a cluster that keeps to it" {
  zones = each(`["east", "west"]`, `["south", "west", "east"]`, "null")
  listed = small.replace(`"machines"`, "\"zones\": {zones}, \"machines\"")
  expect parse(listed).plan.cluster.value == parse(small).plan.cluster.value
}

test "a machine's zone has to be listed exactly, and the first that isn't is named" {
  (listed, given) = each(look_alikes + told_apart)
  source = with_names(:zone, listed, given)
  expect reason_with_zones("[\"{listed}\"]", source)
    == "elm names the zone \"{given}\", which isn't listed"
  expect reason_with_zones(`["south"]`, source).starts_with("ash names the zone \"{listed}\"")
}

test "listed zones follow the rules for names, even if they aren't used" {
  (first, second) = each(look_alikes)
  expect reason_with_zones("[\"a\", \"b\", \"{first}\", \"{second}\"]", with_names(:zone, "a", "b"))
    .ends_with("look like one")
  expect reason_with_zones(`["east", "west", "east"]`) == "two zones are named east"
  expect reason_with_zones("[\"east\", \"west\", \"{each("", " ", `a\nb`, `\u001b[2J`)}\"]")
    .contains("must be printable")
}

test "with a list, a machine may still leave out its zone, unless a service needs it" {
  source = small.replace(`"zone": "west", `, "")
  expect reason_with_zones(`["east"]`, source) == "db is kept apart by zone, but elm has no zone"

  loose = source.replace(`"apart": "zone"`, `"apart": "machine"`)
  expect reason_with_zones(`["east"]`, loose) == "accepted"
  expect reason_with_zones("[]", loose.replace(`"zone": "east", `, "")) == "accepted"
}

test "only true pins a workload" {
  value = each("true", "false", "null")
  loaded = parse(samples.pinned_example(["db-1"], value))
  expect loaded.plan.cluster.workloads[0].is_pinned == (value == "true")
  expect not loaded.plan.cluster.workloads[1].is_pinned
}

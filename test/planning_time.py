#!/usr/bin/env python3
"""Times the key `a` in the built program: in clusters of 200 machines and 3,000 workloads, each
hard in its own way, and then in clusters of 5,000 machines that run agents."""
import collections
import contextlib
import itertools
import random
import re
from clusters import large_cluster
from driver import CTRL_L, Rehearsal

MACHINES, MARKED, WORKLOADS = 200, 20, 3000
UNMARKED = range(MARKED, MACHINES)

# These count the program's own processor time, since other tests share the machine.
Seconds = collections.namedtuple("Seconds", "to_load to_plan")


def time_presses(*cases):
    """Each case is a snapshot, and a pattern for its screen after `a`. They run side by side, to
    meet the same load."""
    with contextlib.ExitStack() as stack:
        loading = [stack.enter_context(Rehearsal(snapshot)).kill() for snapshot, _ in cases]
        rehearsals = [stack.enter_context(Rehearsal(snapshot)) for snapshot, _ in cases]
        for rehearsal in rehearsals:
            rehearsal.type(b"a" + CTRL_L)

        times = []
        for rehearsal, to_load, (_, expected) in zip(rehearsals, loading, cases):
            screen = rehearsal.redrawn(showing="Planned|stuck")
            assert re.search(expected, screen, re.DOTALL), screen[-500:]
            times.append(Seconds(to_load, rehearsal.kill() - to_load))
            print(f"{times[-1].to_plan:.2f} s: {expected}", flush=True)
        return times


class Cluster:
    """Starts with 200 machines that have no room, for the functions below to fill."""

    def __init__(self):
        self.services, self.workloads = {}, []
        self.machines = [
            {"name": f"m{i}", "zone": f"z{i}", "memory_mib": 0, "cpu_millis": 0, "drain": i < MARKED}
            for i in range(MACHINES)
        ]

    def grow(self, machine, memory, cpu):
        self.machines[machine]["memory_mib"] += memory
        self.machines[machine]["cpu_millis"] += cpu

    def add(self, service, machine, memory, cpu, **rules):
        """Adds a workload, and just enough room for it."""
        self.services[service] = {"name": service, "required": 1, "handover": "start_first", **rules}
        self.workloads.append({"name": f"w{len(self.workloads)}", "service": service,
                               "machine": f"m{machine}", "memory_mib": memory, "cpu_millis": cpu})
        self.grow(machine, memory, cpu)

    def snapshot(self):
        return {"machines": self.machines, "services": list(self.services.values()),
                "workloads": self.workloads}


def rather_full(cluster):
    rng = random.Random(1)
    for i in range(WORKLOADS):
        cluster.add(f"s{i // 5}", i % MACHINES, 256 << rng.randrange(6), 100 << rng.randrange(4),
                    required=4, handover=["start_first", "stop_first"][i // 5 % 2], apart="zone")
    for machine in UNMARKED:
        cluster.grow(machine, 7000, 1000)
    return r"Planned \d+ moves, \d+ of them to make room\."


def a_wave_for_each_move(cluster):
    for i in range(WORKLOADS):
        cluster.add("db", i % MARKED, 1, 1, required=WORKLOADS - 1, handover="stop_first")
    for machine in UNMARKED:
        cluster.grow(machine, 100, 100)
    return r"3,000 moves in 3,000 waves.*Planned 3,000 moves\."


def no_helper_can_move(cluster):
    """Any helper would free enough, and fits anywhere, but clashes there. Between each two stuck
    workloads comes one that moves, after which a helper might have somewhere to go."""
    for machine in UNMARKED:
        cluster.grow(machine, 100_000, 100)
        for service in range(8):
            cluster.add(f"agent{service}", machine, 1, 100, apart="zone")
    for i in range(WORKLOADS - len(cluster.workloads)):
        cluster.add("web", i % MARKED, i, 150 * (i % 2))
    return r"Planned 780 moves\. 780 stuck"


def room_for_each_move(cluster):
    """Only the last machine has memory to spare, and it has no processor for what has to move."""
    half = WORKLOADS // 2
    cluster.grow(UNMARKED[-1], 10 * half, 0)
    for i in range(half):
        cluster.add("db", i % MARKED, 10, 1, required=half - 1, handover="stop_first")
        cluster.grow(UNMARKED[i % 179], 0, 1)
        cluster.add("queue", UNMARKED[i % 179], 10, 0, required=half - 1, handover="stop_first")
    return r"Planned 3,000 moves, 1,500 of them to make room\."


def a_round_for_each_move(cluster):
    """Each helper only fits where the one before it was, and the smallest workload has to go first."""
    for machine in range(MACHINES):
        for service in range(13):
            cluster.add(f"agent{service}", machine, 1, 1, apart="machine")
    cluster.grow(MARKED, 10, 9990)
    for i in range(1, 180):
        cluster.add("web", i % MARKED, 10_000 + 2000 * i, 10)
        cluster.add("web", MARKED + i, 10 * i, 10_000 - 10 * i)
        cluster.grow(MARKED + i, 10_010 + 2000 * i, 0)
    while len(cluster.workloads) < WORKLOADS:
        cluster.add("web", MARKED, 0, 0)
    return r"Planned 358 moves, 179 of them to make room\. 260 stuck"


def with_agents(snapshot, machines=range(5000), apart="machine"):
    for name in ("agent0", "agent1", "agent2", "agent3"):
        snapshot["services"].append(
            {"name": name, "required": 1, "handover": "start_first", "apart": apart})
        snapshot["workloads"] += [{"name": f"{name}-{i}", "service": name, "machine": f"m{i}",
                                   "memory_mib": 256, "cpu_millis": 100} for i in machines]
    return snapshot


def crowded(zone_size, covered, room_moves):
    """The agents are in each zone of the first `covered` machines, and the others have no room.
    `room_moves` workloads on marked machines need room to be made, and any agent would free enough."""
    snapshot = large_cluster(marked=500, per_machine=0)
    for i, machine in enumerate(snapshot["machines"]):
        room = 1200 + (1024 if i % zone_size == 0 else 0)
        machine.update(zone=f"z{i // zone_size}", memory_mib=room if i < covered else 0)

    sizes = {i: 1024 for i in range(room_moves)} | {i: 300 for i in range(500, covered)}
    snapshot["services"] = [{"name": "web", "required": 1, "handover": "start_first"}]
    snapshot["workloads"] = [{"name": f"w{i}", "service": "web", "machine": f"m{i}",
                              "memory_mib": size, "cpu_millis": 1} for i, size in sizes.items()]
    return with_agents(snapshot, range(0, covered, zone_size), "zone" if zone_size > 1 else "machine")


for fill in (rather_full, no_helper_can_move, room_for_each_move, a_wave_for_each_move,
             a_round_for_each_move):
    cluster = Cluster()
    expected = fill(cluster)
    assert len(cluster.workloads) == WORKLOADS
    [seconds] = time_presses((cluster.snapshot(), expected))
    assert seconds.to_load + seconds.to_plan < 2, fill.__name__

only_agents = with_agents(large_cluster(marked=500, per_machine=0))
[seconds] = time_presses((only_agents, r"2,000 stuck, first agent0-0: clash\."))
assert seconds.to_plan < 5

without, seconds = time_presses(
    (large_cluster(), r"Planned 1,500 moves\."),
    (with_agents(large_cluster()), r"Planned 1,500 moves\. 200 stuck, first agent0-0: clash\."))
assert seconds.to_plan <= 2 * without.to_plan

# It's as quick whatever keeps the agents where they are, and while room is made around them.
for zone_size, covered, room_moves in itertools.product((1, 2), (5000, 3000), (0, 200)):
    reason = "clash" if covered == 5000 else "full"
    status = rf"{2000 // zone_size:,} stuck, first agent0-0: {reason}\."
    if room_moves:
        status = rf"Planned {2 * room_moves} moves, {room_moves} of them to make room\. {status}"
    [seconds] = time_presses((crowded(zone_size, covered, room_moves), status))
    assert seconds.to_plan < 5

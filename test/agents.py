#!/usr/bin/env python3
"""Times the key `a` in the built program, with 5,000 machines that run agents."""
import contextlib
import itertools
import resource
from clusters import large_cluster
from driver import CTRL_L, Rehearsal


def with_agents(snapshot, machines=range(5000), apart="machine"):
    for name in ("agent0", "agent1", "agent2", "agent3"):
        snapshot["services"].append(
            {"name": name, "required": 1, "handover": "start_first", "apart": apart})
        snapshot["workloads"] += [{"name": f"{name}-{i}", "service": name, "machine": f"m{i}",
                                   "memory_mib": 256, "cpu_millis": 100} for i in machines]
    return snapshot


def crowded(zone_size, covered, room_moves):
    """The agents are in each zone of the first `covered` machines, and the others have no room.
    `room_moves` workloads on marked machines need room to be made, and any agent would free enough."""
    snapshot = large_cluster(marked=500, per_machine=0)
    for i, machine in enumerate(snapshot["machines"]):
        room = 1200 + (1024 if i % zone_size == 0 else 0)
        machine.update(zone=f"z{i // zone_size}", memory_mib=room if i < covered else 0)

    sizes = {i: 1024 for i in range(room_moves)} | {i: 300 for i in range(500, covered)}
    snapshot["services"] = [{"name": "web", "required": 1, "handover": "start_first"}]
    snapshot["workloads"] = [{"name": f"w{i}", "service": "web", "machine": f"m{i}",
                              "memory_mib": size, "cpu_millis": 1} for i, size in sizes.items()]
    return with_agents(snapshot, range(0, covered, zone_size), "zone" if zone_size > 1 else "machine")


def seconds_of_ended_programs():
    usage = resource.getrusage(resource.RUSAGE_CHILDREN)
    return usage.ru_utime + usage.ru_stime


def seconds_used(rehearsal):
    """Ends the program. It counts its own processor time, since other tests share the machine."""
    before = seconds_of_ended_programs()
    rehearsal.program.kill()
    rehearsal.program.wait()
    return seconds_of_ended_programs() - before


def time_presses(*cases):
    """Each case is a snapshot and its status line. They run side by side, to meet the same load."""
    with contextlib.ExitStack() as stack:
        loading = [seconds_used(stack.enter_context(Rehearsal(snapshot))) for snapshot, _ in cases]
        rehearsals = [stack.enter_context(Rehearsal(snapshot)) for snapshot, _ in cases]
        for rehearsal in rehearsals:
            rehearsal.type(b"a" + CTRL_L)

        times = []
        for rehearsal, to_load, (_, status) in zip(rehearsals, loading, cases):
            rehearsal.type(b"", until=status)
            times.append(seconds_used(rehearsal) - to_load)
            print(f"{times[-1]:.1f} s: {status}", flush=True)
        return times


only_agents = with_agents(large_cluster(marked=500, per_machine=0))
[seconds] = time_presses((only_agents, "2,000 stuck, first agent0-0: clash."))
assert seconds < 5

without, seconds = time_presses(
    (large_cluster(), "Planned 1,500 moves."),
    (with_agents(large_cluster()), "Planned 1,500 moves. 200 stuck, first agent0-0: clash."))
assert seconds <= 2 * without

# It's as quick whatever keeps the agents where they are, and while room is made around them.
for zone_size, covered, room_moves in itertools.product((1, 2), (5000, 3000), (0, 200)):
    status = f"{2000 // zone_size:,} stuck, first agent0-0: {'clash' if covered == 5000 else 'full'}."
    if room_moves:
        status = f"Planned {2 * room_moves} moves, {room_moves} of them to make room. {status}"
    [seconds] = time_presses((crowded(zone_size, covered, room_moves), status))
    assert seconds < 5

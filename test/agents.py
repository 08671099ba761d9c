#!/usr/bin/env python3
"""Times the key `a` in the built program, with 5,000 machines that run agents."""
import resource
from driver import CTRL_L, Rehearsal, large_cluster


def with_agents(snapshot, machines=range(5000), apart="machine"):
    for name in ("agent0", "agent1", "agent2", "agent3"):
        snapshot["services"].append(
            {"name": name, "required": 1, "handover": "start_first", "apart": apart})
        snapshot["workloads"] += [{"name": f"{name}-{i}", "service": name, "machine": f"m{i}",
                                   "memory_mib": 256, "cpu_millis": 100} for i in machines]
    return snapshot


def seconds_for(snapshot, keys, status):
    """Counts the program's own processor time, since other tests share the machine."""
    before = resource.getrusage(resource.RUSAGE_CHILDREN)
    with Rehearsal(snapshot) as rehearsal:
        rehearsal.type(keys, until=status)

    after = resource.getrusage(resource.RUSAGE_CHILDREN)
    return after.ru_utime + after.ru_stime - before.ru_utime - before.ru_stime


def seconds_for_press(snapshot, status):
    seconds = seconds_for(snapshot, b"a" + CTRL_L, status) - seconds_for(snapshot, b"", "")
    print(f"{seconds:.1f} s: {status}", flush=True)
    return seconds


only_agents = with_agents(large_cluster(marked=500, per_machine=0))
assert seconds_for_press(only_agents, "2,000 stuck, first agent0-0: clash.") < 5

without = seconds_for_press(large_cluster(), "Planned 1,500 moves.")
status = "Planned 1,500 moves. 200 stuck, first agent0-0: clash."
assert seconds_for_press(with_agents(large_cluster()), status) <= 2 * without

"""The snapshots that more than one script uses."""
import json
import pathlib

EXAMPLE = json.loads((pathlib.Path(__file__).parent / "../examples/cluster.json").read_text())


def large_cluster(marked=50, per_machine=30):
    """5,000 machines, whose workloads are from services of ten copies."""
    services = 500 * per_machine
    return {
        "machines": [{"name": f"m{i}", "memory_mib": 65536, "cpu_millis": 16000, "drain": i < marked}
                     for i in range(5000)],
        "services": [{"name": f"s{i}", "required": 1, "handover": "start_first"}
                     for i in range(services)],
        "workloads": [{"name": f"w{i}", "service": f"s{i % services}",
                       "machine": f"m{i // per_machine}", "memory_mib": 1024, "cpu_millis": 250}
                      for i in range(10 * services)],
    }


def amounts(size):
    return {"memory_mib": size, "cpu_millis": size}


def web_and_db(count, capacity=301, is_marked=lambda _: False):
    """Each machine has a copy of db and 29 of web, which use 300 of its capacity. m0 also has web-1,
    which comes first in its lane and fits anywhere."""
    workloads = [{"name": "web-1", "service": "web", "machine": "m0", **amounts(1)}]
    workloads += [
        {"name": f"w{i}", "service": "db" if i < count else "web", "machine": f"m{i % count}",
         **amounts(10)}
        for i in range(count * 30)
    ]
    return {
        "machines": [{"name": f"m{i}", **amounts(capacity), "drain": is_marked(i)}
                     for i in range(count)],
        "services": [{"name": "web", "required": 1, "handover": "start_first"},
                     {"name": "db", "required": 1, "handover": "stop_first"}],
        "workloads": workloads,
    }


def half_marked(count):
    """Every other machine is marked, and the rest have room for all that's on those."""
    return web_and_db(count, capacity=1000, is_marked=lambda i: i % 2 == 0)

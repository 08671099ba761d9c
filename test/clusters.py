"""The snapshots that more than one script uses."""
import json
import pathlib

EXAMPLE = json.loads((pathlib.Path(__file__).parent / "../examples/cluster.json").read_text())


def large_cluster(marked=50, per_machine=30):
    """5,000 machines, whose workloads are from services of ten copies."""
    services = 500 * per_machine
    return {
        "machines": [{"name": f"m{i}", "memory_mib": 65536, "cpu_millis": 16000, "drain": i < marked}
                     for i in range(5000)],
        "services": [{"name": f"s{i}", "required": 1, "handover": "start_first"}
                     for i in range(services)],
        "workloads": [{"name": f"w{i}", "service": f"s{i % services}",
                       "machine": f"m{i // per_machine}", "memory_mib": 1024, "cpu_millis": 250}
                      for i in range(10 * services)],
    }

# Cluster drain rehearsal

Rehearse emptying machines before you do it for real. Each machine is a lane in your terminal, and you carry workloads between the lanes, one move at a time. A move that would overfill a machine, weaken a service or bring two copies too close is refused, with the reason. The others are packed into waves that can safely run together, and written out as a runbook. The program never touches a real cluster.

    stet build
    tmp/main examples/cluster.json runbook.txt

The example has to empty ash and cedar. To begin:

1. Press Space to pick up db-1, and → to carry it to birch, which is 1Gi short. Esc puts it back.
2. Make room. → ↓ ↓ selects cache-1, and Space, Tab, Space moves it to a lane where it fits.
3. Tab goes back to ash, and now Space, Tab, Space moves db-1 to birch. It has to wait for that room, so it's in wave 2.

| Key | What it does |
|-|-|
| arrows, `h` `j` `k` `l` | Move the cursor, or the workload in hand. Home, End, Page Up and Page Down go further |
| Space, Enter | Pick a workload up, or drop it |
| Esc | Put it back, or stop replaying |
| Tab | Find the next machine to empty, or a lane where the workload in hand fits |
| `u`, `U` | Undo or redo a move |
| `d` | Mark a machine for draining, or take the mark away |
| `]`, `[` | Replay the waves, each at its fullest |
| `w` | Write the runbook. It asks before replacing a file from before this rehearsal |
| `?`, `q` | Explain the keys and signs, or quit |

After Ctrl-C or a signal, a runbook that you haven't written is printed instead.

## The snapshot

```json
{
  "machines": [
    {"name": "ash", "zone": "east", "memory_mib": 16384, "cpu_millis": 8000, "drain": true},
    {"name": "elm", "zone": "west", "memory_mib": 16384, "cpu_millis": 8000}
  ],
  "services": [{"name": "web", "required": 1, "handover": "start_first", "apart": "zone"}],
  "workloads": [
    {"name": "web-1", "service": "web", "machine": "ash", "memory_mib": 2048, "cpu_millis": 500}
  ]
}
```

- A workload is one copy of a service, and `required` is how many of those have to be running at every moment.
- `handover` is `start_first` if the new copy starts before the old one stops, and otherwise `stop_first`.
- `apart` is optional. It's `machine` or `zone`, which no two of the service's workloads may share.
- `drain` is optional, and so is `zone` unless a service is kept apart by it.
- Amounts are whole numbers below 2³², in MiB and thousandths of a core.

A snapshot is refused if it has an unknown field, or already breaks one of its own rules.

## What's proved

For any cluster, and any moves that are made or undone:

- At every moment of every wave, in whatever order its moves start and finish, no machine is over its memory or processor capacity, no service is below its required number of running copies, and copies that have to be apart don't meet.
- A move is refused exactly when making it by itself, after the last wave, could break one of those rules. A refused move changes nothing, and an accepted one only adds that move to the plan.
- The plan counts a machine as emptied exactly when nothing is left on it at the end, and nothing is on it from the wave after which it's said to be empty.

## What's only tested

- That each move joins the *earliest* safe wave. This is compared with a slow model that plays every order of starts and stops.
- Reading the snapshot, the screen and its keys, the reasons given for a refusal, and turning the plan into the runbook's words and file. One test drains ten machines of a thousand in the built program, and then follows the runbook's text to check every wave again.
- That the program doesn't panic. Indexes and sums are checked as it runs.

With 5,000 machines and 150,000 workloads, a key takes about 25 ms, and Tab takes about 3 s if no lane has room.

# Cluster drain rehearsal

Rehearse emptying machines before you do it for real. Each machine is a lane in your terminal, and you carry workloads between the lanes, one move at a time. A move that would overfill a machine, weaken a service or bring two copies too close is refused, with the reason. The others are packed into waves that can safely run together, and written out as a runbook. The program never touches a real cluster.

    stet build
    tmp/main examples/cluster.json runbook.txt

The example has to empty ash and cedar. To begin:

1. Press Space to pick up db-1, and → to carry it to birch, which is 1Gi short. Esc puts it back.
2. Make room. → ↓ ↓ selects cache-1, and Space, Tab, Space moves it to a lane where it fits.
3. Tab goes back to ash, and now Space, Tab, Space moves db-1 to birch. It has to wait for that room, so it's in wave 2.
4. `a` plans the rest.

| Key | What it does |
|-|-|
| arrows, `h` `j` `k` `l` | Move the cursor, or the workload in hand. Home, End, Page Up and Page Down go further |
| Space, Enter | Pick a workload up, or drop it |
| Esc | Put it back, or stop replaying |
| Tab | Find the next machine to empty, or a lane where the workload in hand fits |
| `a` | Plan the moves that empty the marked machines |
| `x` | Take back the last move of the workload under the cursor, and keep the rest |
| `u`, `U` | Undo or redo a move, an `x`, or a whole press of `a` |
| `d` | Mark a machine for draining, or take the mark away |
| `]`, `[` | Replay the waves, each at its fullest |
| `w` | Write the runbook. It asks before replacing anything but its own last write, unchanged |
| `?`, `q` | Explain the keys and signs, or quit |

In a short terminal, the list of waves is the first thing to go. Below 20 columns or 7 rows, or more rows if the status line wraps, the screen says that it's too small. The keys work at any size.

After Ctrl-C, a lost connection, SIGHUP, SIGINT, SIGTERM or SIGQUIT, a runbook that you haven't written is printed, and saved in the working folder as drain-unwritten-1.txt, or under the next free number. It's saved even if the terminal is frozen, or you interrupt again.

## Planning the rest

With nothing in hand and no replay showing, `a` adds moves after yours, and each joins its wave as if you had dropped it. **It may use more moves than are needed, or miss a way that exists,** since it only follows these rules. Size means memory, then CPU, and every tie goes to the first in the snapshot.

1. It takes the workloads on marked machines in turn, largest first.
2. Each goes to the unmarked machine with the most free memory, among those that would accept it.
3. If there's none, one workload that has no move yet goes from one unmarked machine to another, and this one takes its place. Of those that could, one that starts first is preferred, and then the smallest. It goes to the machine with the most free memory that lets both moves be accepted.
4. Otherwise the workload is skipped. `a` goes round the skipped ones until a round moves nothing, and those left are *stuck*.

The status line counts the moves and what's stuck. The cursor goes to the largest stuck workload, and the line gives the first of these reasons that's true of it:

| Reason | What it means |
|-|-|
| `pinned` | The snapshot pins it |
| `needed` | It stops first, and its service can't spare it |
| `clash` | There are unmarked machines, and each is too close to another copy |
| `full` | Anything else |

The screen stands still while `a` is planning, and other keys wait their turn. Ctrl-C, SIGHUP, SIGINT, SIGTERM or SIGQUIT abandons a long press, and saves your earlier work as above.

## Taking back one move

With nothing in hand and no replay showing, `x` takes back the last move of the workload under the cursor, whether you made it or `a` did. The other moves keep their order and their machines, and the waves are as if that move had never been made. `u` restores it, with every wave as it was.

**`x` is refused if a later move couldn't have been made without that one,** because it uses the room that was freed, or would be too close to the workload. The status line names the first such move, and nothing changes. If you press `a` on the untouched example, web-2 leaves birch to make room for db-1, and web-3 goes there later. Take back those two, and then you can take back web-2's move.

`x` can take as long as `a` would to plan the moves that came after that one. Other keys wait, and Ctrl-C, SIGHUP, SIGINT, SIGTERM or SIGQUIT abandons it, in the same way.

## The snapshot

```json
{
  "zones": ["east", "west"],
  "machines": [
    {"name": "ash", "zone": "east", "memory_mib": 16384, "cpu_millis": 8000, "drain": true},
    {"name": "elm", "zone": "west", "memory_mib": 16384, "cpu_millis": 8000}
  ],
  "services": [{"name": "web", "required": 1, "handover": "start_first", "apart": "zone"}],
  "workloads": [
    {"name": "web-1", "service": "web", "machine": "ash", "memory_mib": 2048, "cpu_millis": 500}
  ]
}
```

- A workload is one copy of a service, and `required` is how many of those have to be running at every moment.
- `handover` is `start_first` if the new copy starts before the old one stops, and otherwise `stop_first`.
- `apart` is optional. It's `machine` or `zone`, which no two of the service's workloads may share.
- A workload with `"pinned": true` never moves, and its row has an `@`. It still counts toward room, strength and keeping apart. False, null or leaving it out means unpinned.
- `drain` is optional, and so is `zone` unless a service is kept apart by it.
- `zones` is optional. With it, even if it's empty, every zone that a machine gives has to be in the list, exactly, though a listed zone needn't be used. **Without it, a typo such as "wets" makes a zone of its own,** and a move that puts two copies in the real west is called safe. Lookalike characters make different zones too, such as a non-breaking hyphen or a Cyrillic "е". `zones` is the safeguard against both.
- Amounts are whole numbers below 2³², in MiB and thousandths of a core.

A snapshot is refused if it has an unknown field, a machine over capacity, or copies that are too close. It's also refused if two machines, zones, services or workloads have names that differ only in case, extra spaces or invisible characters. A missing space makes a different name, so "us west" and "uswest" are two zones.

A service is *short* if the snapshot has fewer of its workloads than `required`, even none. Such a snapshot loads, but the service may lose no more, so its workloads can move only if they start first. The opening screen counts the short services, and the runbook lists them under "Already below strength:".

## What's proved

The proofs are about the plan and the runbook. They take the snapshot as it was read, and suppose that nothing else changes the cluster. That each key asks for the right change, and that the screen shows it truly, is only tested.

For any cluster, and any moves that are made, taken back, undone or redone:

- At every moment of every wave, in whatever order its moves start and finish, no machine is over its memory or processor capacity, no service has fewer running copies than it requires (or, if it's short, than it began with), and copies that have to be apart don't meet.
- A workload is only ever down while its own service has its required number running without it.
- A pinned workload is on its own machine throughout. That's checked as each move is added. That Space and `a` never try to move one is only tested.
- Any other move is refused exactly when making it by itself, after the last wave, could break a rule of room, strength or keeping apart. A refused move changes nothing. An accepted one adds just that move to the plan.
- A short service is never the reason for refusing a snapshot.
- When a move or a snapshot is refused for breaking a rule, the reason is true: which machine would be over capacity and by how much, how many copies would be running, or which copy is too close. Putting it into words is only tested.
- A move joins the earliest wave that it can. In any earlier one, it would make some wave unsafe, or wouldn't come after its workload's last move. Every wave has a move, but the plan may have more waves than it needs.
- For a workload in hand, Tab's search finds exactly the other machines that would accept it. That Tab then goes to the next of those, skipping the marked ones, is only tested.
- Undoing the plan's last move and then redoing it leaves every move in the wave that it had. Which moves `u` and `U` act on, and that a new move leaves nothing to redo, are only tested.

For any plan and any marks, when the planner behind `a` has finished:

- The earlier moves and their waves are as they were, and no new move goes to a marked machine.
- Each new move either takes a workload off a marked machine, or makes room. If it makes room, the very next move brings a workload there from a marked machine.
- Nothing that's left on a marked machine could go to an unmarked one, either directly or by making room as in rule 3 of "Planning the rest".

For any plan and any workload, when `x` has finished:

- If the workload has a move, `x` takes away just its last one, or is refused. If it has none, `x` finds none. The other moves keep their order and their machines, and none is added.
- The moves before that one keep their waves, and each later one is in the earliest wave that those before it allow.
- It's refused exactly when a later move, made by itself after the remaining ones before it, could break a rule. It finds the first such move, and a true reason.
- Unless it takes a move back, it changes neither the plan nor what can be undone and redone. If it does, it leaves nothing to redo.
- Undoing it straight away restores every move and wave exactly, and redoing it then gives the same plan as `x` did.

The runbook is laid out as a list of sections, and then put into words. For any plan and any marks:

- The sections have each rehearsed move once, under its own wave's heading, and no other move. The waves are in order.
- Every marked machine is in the summary. A machine that's called empty after a wave loses its last workload in that wave, and stays empty. One that's listed as not emptied does have something left.
- There's a list of short services exactly when some service is short. It has all of them and no other, in the snapshot's order, each with the number of workloads that it has.
- The text has every move's two steps, with the right workload and machines, in the order that its service asks for. If you finish each move's first step before its second, and each wave before the next, you keep the rules above, however a wave's moves overlap.
- Whatever `w` saves is the text for the moves and marks as they stand, and it marks them as written only after the save has succeeded. Unless you agree, it replaces only a file that it finds just as it last wrote it.
- `w` and `q` read the runbook only if they've just found it to be an ordinary file.

## What's only tested

- The rest of the runbook's text: that joining its sections adds and reorders nothing, the words for empty machines, the words for short services and where they stand, and the "At worst" lines.
- That the keys make the moves, take-backs, undos and marks that you meant, including any run of `u` and `U`. Drawn keys are typed at drawn clusters, and each refusal's words, each lane's drain badge and each written runbook are compared with a slow model that plays every order of starts and stops. Another test drains ten machines of a thousand in the built program, by hand and with `a`, and then follows the runbook's text to check every wave again. It does that after an `x` too.
- Which moves `a` chooses, that it makes room only when it has to, its counts and reasons, that it finishes, and that a second press adds nothing. It's compared on drawn clusters with a slow model that tries every move and pair of moves. That a press is undone and redone whole is only tested too.
- Reading the snapshot, its pins and its list of zones, and trying the runbook's path.
- The screen, including its gauges, its badges and the count of drained machines. At drawn sizes, and after drawn keys, it has to show the gauges, the workload under the cursor and the status line, or else say that it's too small.
- That `w` does save, that you're asked before a file is replaced or work is lost, and that an interrupted rehearsal is saved. The tests include failed writes, other people's changes to the file, a pipe in its place, closing or freezing a real terminal, each interruption followed by each other, and Ctrl-C and signals during a long press of `a` or `x`.
- That keys which wait for `a` or `x` are the keys that you typed. Drawn keys and pauses are compared with what's read when nothing is running.
- That the program doesn't panic. Indexes and sums are checked as it runs.

With 5,000 machines and 150,000 workloads, a key takes about 25 ms, and Tab about 60 ms. Planning there takes about 5 ms for each move, as does `x` for each move after the one taken back. If 5,000 machines run just four agents, each kept apart by machine, finding that 2,000 copies are stuck takes about 0.3 s. With 200 machines, 20 of them marked, and 3,000 workloads, `a` takes about 30 ms, or 0.3 s if all 3,000 have to move, each in a wave of its own. `x` takes 0.2 s on that plan.

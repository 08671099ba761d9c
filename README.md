# Cluster drain rehearsal

This program lets you rehearse emptying some of a cluster's machines before you do it for real. Each machine is a lane in your terminal, and you carry workloads between the lanes, one move at a time. A move that would overfill a machine, leave a service with too few running copies or bring two copies too close is refused, with the reason.

The other moves are packed into *waves*. A wave is a group of moves that are safe to run together, in any order, and it has to be over before the next wave begins. The result is a *runbook*, which is a checklist of each wave's steps. The program never touches a real cluster.

## A first rehearsal

Build the program, and give it a snapshot of the cluster and a name for the runbook:

    stet build
    tmp/main examples/cluster.json runbook.txt

In this example, the machines ash and cedar are *marked*, which means that they have to be emptied.

1. Press Space to pick up db-1, and → to carry it to birch. The status line says that birch would be over capacity by 1Gi. Press Esc to put it back.
2. Make room on birch. Press → ↓ ↓ to select cache-1, and then Space, Tab, Space to move it to fir, where it fits.
3. Press Tab to go back to ash, and then Space, Tab, Space to move db-1 to birch. It has to wait until cache-1 has left, so it's in wave 2.
4. Press `a` to plan the rest. The status line says "Planned 6 moves, 1 of them to make room."
5. Press `w` to write the runbook. The line says "Wrote 8 moves in 2 waves to runbook.txt."
6. Press `q` to quit.

runbook.txt now begins like this:

```text
DRAIN RUNBOOK: 8 moves in 2 waves

Machines to empty:
  ash: empty after wave 2
  cedar: empty after wave 2

This holds only while the cluster matches the snapshot that it was rehearsed on.
Run the waves in order, and finish every step of one before you begin the next.
The moves in a wave may run together or in any order, but each move's own two
steps have to be taken in order. If a step fails, don't go on to the next wave.

WAVE 1 OF 2

  Move cache-1 from birch to fir:
    [ ] Start cache-1 on fir, and wait until it's running.
    [ ] Stop cache-1 on birch, and wait until it's gone.
```

## The keys

| Key | What it does |
|-|-|
| arrows, `h` `j` `k` `l` | Move the cursor, or the workload in hand. Home, End, Page Up and Page Down go further |
| Space, Enter | Pick a workload up, or drop it |
| Esc | Put it back, or stop replaying |
| Tab | Find the next machine to empty, or a lane where the workload in hand fits |
| `a` | Plan the moves that empty the marked machines |
| `x` | Take back the last move of the workload under the cursor, and keep the rest |
| `u`, `U` | Undo or redo a move, an `x`, or a whole press of `a` |
| `d` | Mark a machine for draining, or take the mark away |
| `]`, `[` | Replay the waves, each at its fullest |
| `w` | Write the runbook. It asks before replacing anything but its own last write, unchanged |
| `?`, `q` | Explain the keys and signs, or quit |

In a short terminal, the list of waves is the first thing to go. Below 20 columns or 7 rows, or more rows if the status line wraps, the screen says that it's too small. The keys work at any size.

The screen stands still while `a` or `x` is working, and the keys that you type wait their turn.

## Planning the rest

With nothing in hand and no replay showing, `a` adds moves after yours, and each joins its wave as if you had dropped it. **It may use more moves than are needed, or miss a way that exists,** since it only follows these rules. Size means memory, then CPU, and every tie goes to the first in the snapshot.

1. It takes the workloads on marked machines in turn, largest first.
2. Each goes to the unmarked machine with the most free memory, among those that would accept it.
3. If there's none, one workload that has no move yet goes from one unmarked machine to another, and this one takes its place. Of those that could, one that starts first is preferred, and then the smallest. It goes to the machine with the most free memory that lets both moves be accepted.
4. Otherwise the workload is skipped. `a` goes round the skipped ones until a round moves nothing, and those left are *stuck*.

The status line counts the moves and what's stuck. The cursor goes to the largest stuck workload, and the line gives the first of these reasons that's true of it:

| Reason | What it means |
|-|-|
| `pinned` | The snapshot pins it |
| `needed` | It stops first, and its service can't spare it |
| `clash` | There are unmarked machines, and each is too close to another copy |
| `full` | Anything else |

## Taking back one move

With nothing in hand and no replay showing, `x` takes back the last move of the workload under the cursor, whether you made it or `a` did. The other moves keep their order and their machines, and the waves are as if that move had never been made. `u` restores it, with every wave as it was.

**`x` is refused if a later move couldn't have been made without that one,** because it uses the room that was freed, or would be too close to the workload. The status line names the first such move, and nothing changes. If you press `a` on the untouched example, web-2 leaves birch to make room for db-1, and web-3 goes there later. Take back those two, and then you can take back web-2's move.

`x` can take as long as `a` would to plan the moves that came after that one.

## If you're interrupted

Ctrl-C, a closed terminal or lost connection, SIGHUP, SIGINT, SIGTERM or SIGQUIT ends the rehearsal. If you have work that you haven't written, its runbook is saved in the working folder as drain-unwritten-1.txt, or under the next free number, and then printed. Interrupting again doesn't stop the save. Nor does a frozen terminal, though the program then waits for the terminal before it prints.

An interruption abandons a press of `a` or `x` that's still working, along with the keys that you typed after it, and saves your earlier work. A signal does that at once, and Ctrl-C or the end of input does it once the press has had a second.

There are three limits:

- **A save that's still running a minute after SIGHUP, SIGTERM or SIGQUIT is lost,** since the program then ends whatever it's doing. Closing the terminal sends SIGHUP.
- If the working folder can't be written, the work is only printed.
- Any other signal that ends the program loses the work.

## The snapshot

```json
{
  "zones": ["east", "west"],
  "machines": [
    {"name": "ash", "zone": "east", "memory_mib": 16384, "cpu_millis": 8000, "drain": true},
    {"name": "elm", "zone": "west", "memory_mib": 16384, "cpu_millis": 8000}
  ],
  "services": [{"name": "web", "required": 1, "handover": "start_first", "apart": "zone"}],
  "workloads": [
    {"name": "web-1", "service": "web", "machine": "ash", "memory_mib": 2048, "cpu_millis": 500}
  ]
}
```

- A workload is one copy of a service, and `required` is how many of those have to be running at every moment.
- `handover` is `start_first` if the new copy starts before the old one stops, and otherwise `stop_first`.
- `apart` is optional. It's `machine` or `zone`, which no two of the service's workloads may share.
- A workload with `"pinned": true` never moves, and its row has an `@`. It still counts toward room, strength and keeping apart. False, null or leaving it out means unpinned.
- `drain` is optional, and so is `zone` unless a service is kept apart by it.
- `zones` is optional. With it, even if it's empty, every zone that a machine gives has to be in the list, exactly, though a listed zone needn't be used. **Without it, a typo such as "wets" makes a zone of its own,** and a move that puts two copies in the real west is called safe. Lookalike characters make different zones too, such as a non-breaking hyphen or a Cyrillic "е". `zones` is the safeguard against both.
- Amounts are whole numbers below 2³², in MiB and thousandths of a core.

A snapshot is refused if it has an unknown field, a machine over capacity, or copies that are too close. It's also refused if two machines, zones, services or workloads have names that differ only in case, extra spaces or invisible characters. A missing space makes a different name, so "us west" and "uswest" are two zones.

A service is *short* if the snapshot has fewer of its workloads than `required`, even none. Such a snapshot loads, but the service may lose no more, so its workloads can move only if they start first. The opening screen counts the short services, and the runbook lists them under "Already below strength:".

## What's proved

The proofs hold for any cluster, and for any moves that are made, taken back, undone or redone. They take the snapshot as it was read, and suppose that nothing else changes the cluster.

- **Every wave is safe,** in whatever order its moves start and finish. No machine is over capacity, and copies that have to be apart don't meet. A workload is only ever down while its service has its required number running without it.
- **A refusal is right.** An unpinned workload's move is refused exactly when making it by itself, after the last wave, could break one of those rules, and then nothing changes. The reason that's found is true, as it is when a snapshot breaks a rule. Tab's search finds exactly the other machines that would accept the workload.
- **An accepted move joins the earliest wave that it can,** and changes no other move. The plan may still have more waves than it needs.
- **`a` keeps your moves and their waves.** Each move that it adds goes to an unmarked machine, and either leaves a marked one or makes room for the next move to do so. Nothing that it leaves on a marked machine could go to an unmarked one, directly or by rule 3 of "Planning the rest".
- **`x` takes away just the workload's last move.** The others keep their order and their machines, and each later one joins the earliest wave that it can. It's refused exactly when a later move could then break a rule, and then the plan doesn't change. Undoing it straight away restores every move and wave.
- **Undoing a change and then redoing it** leaves the plan exactly as it was.
- **The runbook's outline is true.** It has each rehearsed move once, under its own wave, and no other move. It says rightly whether and when each marked machine is empty, and lists exactly the short services. The text has each move's two steps, in the order that its service asks for.
- **What `w` saves is the runbook for the moves and marks as they stand,** and they count as written only once the save has succeeded. Unless you agree, it replaces only a file that it finds just as it last wrote it.

That a pinned workload never moves is checked as each move is added.

## What's only tested

- The keys are tested to make the changes that you meant, including any run of `u` and `U`, and never to try to move a pinned workload. Random keys are typed at random clusters, and the refusals and runbooks are compared with a slow model that plays every order of starts and stops.
- Which moves `a` chooses, its counts and reasons, and that it finishes are tested against a slow model that tries every move and pair of moves.
- The rest of the runbook's text is tested, including the "At worst" lines and that it follows the outline. One test drains ten machines of a thousand, and checks every wave again from the file's words alone.
- Reading the snapshot, trying the runbook's path and all that the screen shows are tested, the screen at many sizes.
- That `w` does save, and that you're asked before a file is replaced or work is lost, are tested with failed writes, other people's changes to the file and a pipe in its place.
- Interruptions are tested on a real terminal, as are keys that wait for `a`. The limit of a minute isn't tested.
- That the program doesn't panic is tested with random keys. Indexes and sums are checked as it runs.

## Speed

With 5,000 machines and 150,000 workloads, a key takes about 25 ms, and Tab about 60 ms. Planning there takes about 5 ms for each move, as does `x` for each move after the one taken back. If 5,000 machines run just four agents, each kept apart by machine, finding that 2,000 copies are stuck takes about 0.3 s. With 200 machines, 20 of them marked, and 3,000 workloads, `a` takes about 30 ms, or 0.3 s if all 3,000 have to move, each in a wave of its own. `x` takes 0.2 s on that plan.

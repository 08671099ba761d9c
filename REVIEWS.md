# Reviews

## 2027-01-08, of 3f7d69f

### What I tried
All of it was in the built program, on a pseudo-terminal.

- 1,500 random rehearsals of drops, `a`, `x`, `u`, `U`, marks and replays, on small, tight clusters with pins, ties and short services. Every runbook had the same moves, waves and order of steps as a model that I wrote for this review.
- Snapshots that were cut short, doubled or piped in, or had repeated fields, odd numbers or odd names. Long names, large amounts, small terminals and resizing.
- A runbook that was reached through a link, or was edited, cut short, removed or replaced during the rehearsal.
- Ctrl-C in each mode, signals, Ctrl-Z, a closed terminal, pasting and typing ahead.
- Nearly full clusters of up to 5,000 machines and 150,000 workloads. With 200 machines, `a` never took more than 0.11 s.

I found no unsafe wave, no wrong runbook, no panic, and no fault in `x` or in undoing it.

### Bugs, worst first

**1. `a` takes minutes in a large cluster that runs an agent on every machine.**
- Input: 5,000 machines of 65,536 MiB and 16,000 CPU millis, with the first 500 marked. There are four services, each with `"required": 1`, `"handover": "start_first"` and `"apart": "machine"`, and each has one workload of 256 MiB and 100 millis on every machine. Press `a`.
- Right: "2,000 stuck, first agent0-0: clash." within seconds. Log and monitoring agents are ordinary, nothing can move, and README.md gives about 5 ms a move for a cluster with over seven times as many workloads.
- Seen: that answer, after **146 s** with the screen standing still. The same shape takes 10 s with 2,000 machines, and 1.5 s with 1,000. A mixed cluster of 5,000 machines and 150,000 workloads, 97% full, with four such agents and 150 machines marked, took 193 s for 3,770 moves.

**2. A signal loses unwritten work if the terminal has stopped taking output.**
- Input: open examples/cluster.json, and press `a`. Stop the terminal's output but leave it open, as a frozen terminal would: `termios.tcflow(fd, termios.TCOOFF)` on the program's tty. Send SIGTERM or SIGHUP. SIGTERM does the same if you just stop reading the pseudo-terminal, and type Ctrl-L until its buffer is full.
- Right: the nine moves are in drain-unwritten-1.txt. README.md promises that after "a signal or a lost connection", and saving a file needs no terminal.
- Seen: the program waits about a minute and dies by the signal, and **no file is saved**. If the frozen terminal is closed instead, the work is saved.

**3. `w` and `q` hang, and the work is lost, if a named pipe has replaced the written runbook.** This should be rare.
- Input: open examples/cluster.json, and press `a` and `w`. Elsewhere, run `rm runbook.txt; mkfifo runbook.txt`. Press `x`, and then `w` or `q`.
- Right: a question, as for any other change to the file, or a failed write. Either way Ctrl-C still saves the work. That's what happens if the pipe appears before the first `w`.
- Seen: no answer in 40 s, and Ctrl-C does nothing. SIGTERM ends the program 60 s later, and **no file is saved**.

**4. Esc, `[` and the next key are lost if they're typed while `a` is working.**
- Input: any cluster where `a` takes a few seconds. Press `a`, and then `]`, Esc, `[` and `w`, half a second apart, before it has finished.
- Right: the last wave is replaying, and the runbook is written, as when the keys come after `a` has finished. NOTES.md says that such keys wait their turn.
- Seen: wave 1 is replaying, and there's no runbook.

### For the owner to decide
These look deliberate, but each could hurt.

- **Should `zones` be required when a service is kept apart by zone?** Without it, and with elm's zone mistyped as "wets", moving db-1 to elm is called safe, though db-2 is in the west. README.md warns of this, but the screen doesn't.
- **Should "us west" and "uswest" look like one name?** With cedar in the first and elm in the second, that same move is called safe and written to the runbook. The snapshot also loads if `zones` lists both. README.md said that names which differ only in spacing are refused, but a test asks that "east 1" and "east1" be accepted, so I've made README.md say so.
- **Should `x` say when it leaves a move with no purpose?** A move that only made room stays in the plan, and the status line doesn't mention it. If that workload stops first, it's downtime for nothing.
- **Should the runbook say which snapshot it's for?** It holds "only while the cluster matches the snapshot", but doesn't name one. If the snapshot is replaced during a rehearsal, `w` writes the plan for the old one without a warning.
- **Should every signal that can be caught save the work?** SIGHUP, SIGINT, SIGTERM and SIGQUIT do. SIGUSR1, SIGUSR2, SIGALRM, SIGXCPU and SIGABRT lose it, though NOTES.md names only SIGKILL.

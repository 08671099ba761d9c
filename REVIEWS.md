# Reviews

Bugs 1 to 6 have been fixed, and the owner's answers to the questions are in NOTES.md and README.md.

## 2027-01-08, of 3f7d69f

### What I tried
All of it was in the built program, on a pseudo-terminal.

- 1,500 random rehearsals of drops, `a`, `x`, `u`, `U`, marks and replays, on small, tight clusters with pins, ties and short services. Every runbook had the same moves, waves and order of steps as a model that I wrote for this review.
- Snapshots that were cut short, doubled or piped in, or had repeated fields, odd numbers or odd names. Long names, large amounts, small terminals and resizing.
- A runbook that was reached through a link, or was edited, cut short, removed or replaced during the rehearsal.
- Ctrl-C in each mode, signals, Ctrl-Z, a closed terminal, pasting and typing ahead.
- Nearly full clusters of up to 5,000 machines and 150,000 workloads. With 200 machines, `a` never took more than 0.11 s.

I found no unsafe wave, no wrong runbook, no panic, and no fault in `x` or in undoing it.

### Bugs, worst first

**1. `a` takes minutes in a large cluster that runs an agent on every machine.**
- Input: 5,000 machines of 65,536 MiB and 16,000 CPU millis, with the first 500 marked. There are four services, each with `"required": 1`, `"handover": "start_first"` and `"apart": "machine"`, and each has one workload of 256 MiB and 100 millis on every machine. Press `a`.
- Right: "2,000 stuck, first agent0-0: clash." within seconds. Log and monitoring agents are ordinary, nothing can move, and README.md gives about 5 ms a move for a cluster with over seven times as many workloads.
- Seen: that answer, after **146 s** with the screen standing still. The same shape takes 10 s with 2,000 machines, and 1.5 s with 1,000. A mixed cluster of 5,000 machines and 150,000 workloads, 97% full, with four such agents and 150 machines marked, took 193 s for 3,770 moves.

**2. A signal loses unwritten work if the terminal has stopped taking output.**
- Input: open examples/cluster.json, and press `a`. Stop the terminal's output but leave it open, as a frozen terminal would: `termios.tcflow(fd, termios.TCOOFF)` on the program's tty. Send SIGTERM or SIGHUP. SIGTERM does the same if you just stop reading the pseudo-terminal, and type Ctrl-L until its buffer is full.
- Right: the nine moves are in drain-unwritten-1.txt. README.md promises that after "a signal or a lost connection", and saving a file needs no terminal.
- Seen: the program waits about a minute and dies by the signal, and **no file is saved**. If the frozen terminal is closed instead, the work is saved.

**3. `w` and `q` hang, and the work is lost, if a named pipe has replaced the written runbook.** This should be rare.
- Input: open examples/cluster.json, and press `a` and `w`. Elsewhere, run `rm runbook.txt; mkfifo runbook.txt`. Press `x`, and then `w` or `q`.
- Right: a question, as for any other change to the file, or a failed write. Either way Ctrl-C still saves the work. That's what happens if the pipe appears before the first `w`.
- Seen: no answer in 40 s, and Ctrl-C does nothing. SIGTERM ends the program 60 s later, and **no file is saved**.

**4. Esc, `[` and the next key are lost if they're typed while `a` is working.**
- Input: any cluster where `a` takes a few seconds. Press `a`, and then `]`, Esc, `[` and `w`, half a second apart, before it has finished.
- Right: the last wave is replaying, and the runbook is written, as when the keys come after `a` has finished. NOTES.md says that such keys wait their turn.
- Seen: wave 1 is replaying, and there's no runbook.

### For the owner to decide
These look deliberate, but each could hurt.

- **Should `zones` be required when a service is kept apart by zone?** Without it, and with elm's zone mistyped as "wets", moving db-1 to elm is called safe, though db-2 is in the west. README.md warns of this, but the screen doesn't.
- **Should "us west" and "uswest" look like one name?** With cedar in the first and elm in the second, that same move is called safe and written to the runbook. The snapshot also loads if `zones` lists both. README.md said that names which differ only in spacing are refused, but a test asks that "east 1" and "east1" be accepted, so I've made README.md say so.
- **Should `x` say when it leaves a move with no purpose?** A move that only made room stays in the plan, and the status line doesn't mention it. If that workload stops first, it's downtime for nothing.
- **Should the runbook say which snapshot it's for?** It holds "only while the cluster matches the snapshot", but doesn't name one. If the snapshot is replaced during a rehearsal, `w` writes the plan for the old one without a warning.
- **Should every signal that can be caught save the work?** SIGHUP, SIGINT, SIGTERM and SIGQUIT do. SIGUSR1, SIGUSR2, SIGALRM, SIGXCPU and SIGABRT lose it, though NOTES.md names only SIGKILL.

## 2027-01-08, a second review, of fd45dc5
The code hasn't changed, so the bugs and questions above stand. The numbers go on from theirs.

### What I tried
All of it was in the built program, on a pseudo-terminal or in tmux.

- One interruption straight after another. Under an interactive bash: closing the terminal, and Ctrl-Z followed by `bg`, `fg`, `kill`, `exit` or closing it.
- Eight rehearsals that write one runbook at once, and are then hung up at once. The runbook's folder renamed or made again, odd file names, a limit on file size, and redirected streams.
- README.md's walk-through, the dialogs down to 20 columns or 5 rows, and a machine with no capacity.
- 150 runs of 300 random keys, including stray bytes, with wide, combining and right-to-left names, and resizing from 0 by 0 to 600 by 200. These looked only for panics and hangs.
- Nineteen odd spellings of a zone, and snapshots with a byte-order mark, CRLF, UTF-16 or deep nesting.
- Replaying and writing up to 15,000 waves, where `w` took 4 s, and a cluster that makes `a` go round once for each workload.

I found no panic. I didn't repeat the first review's comparison with a model.

### Bugs, worst first

**5. A second Ctrl-C loses all of the unwritten work, without a word.** So does closing the terminal just after the first. Of the bugs that lose work, this is the easiest to meet.
- Input: 5,000 machines of 65,536 MiB and 16,000 millis, with the first 50 marked. Each has 30 workloads of 1,024 MiB and 250 millis, from services of ten copies that start first and require 1. Press `a`, and wait for "Planned 1,500 moves." Press Ctrl-C twice, 0.2 s apart.
- Right: the 1,500 moves are in drain-unwritten-1.txt, as they are after one Ctrl-C or two SIGTERMs. README.md promises that after Ctrl-C or a lost connection, and so do rules 7 and 12 of NOTES.md. Nothing says that it's saving, so the second press is no agreement to lose the work.
- Seen: it dies by SIGINT, and **nothing is saved or printed**, in four tries of four. Closing the terminal in place of the second Ctrl-C lost the work in three of three. SIGTERM and then Ctrl-C lost it too.
- With 2,500 marked, abandoning a long `a` with two Ctrl-Cs lost the move that I'd made by hand before it.
- Smaller clusters need a quicker press. At 30 ms, as when a key repeats, the work was lost with 1,000 machines. With 200 machines and 1,500 waves, one try in three left only a hidden, incomplete `.drain-unwritten-1.txt.….saving~`. I didn't see it with examples/cluster.json.

**6. `a` can take over two seconds with 200 machines.** This is minor, and I built the input to cause it. It's worth trying again once bug 1 is fixed.
- Input: machines m0 to m199, with the first 20 marked. Amounts are (MiB, millis), and every service starts first and requires 1. Thirteen agents, kept apart by machine, each have a (1, 1) workload on every machine, and each machine's capacity begins at (13, 13). m20 gets (10, 9,990) more. Then, in one more service, for each i from 1 to 179:
  - w*i* needs (10,000 + 2,000i, 10). It's on m(i mod 20), which gets just that much more.
  - h*i* needs (10i, 10,000 − 10i). It's on m(20 + i), which gets (10,010 + 2,010i, 10,000 − 10i) more.
- Right: an answer in under two seconds. That's 2,958 workloads, and NOTES.md promises it for 3,000, "even if many are stuck".
- Seen: "Planned 358 moves, 179 of them to make room. 260 stuck, first a0-0: clash." after **3.3 to 3.5 s**.

### For the owner to decide

- **Should names that are drawn alike count as one?** With cedar in "us-west", and elm in the same words with a non-breaking hyphen (U+2011), moving db-1 to elm is called safe and written, though db-2 is on cedar. The same goes for a Cyrillic "е", or a blank U+2800 at the end. Unlike "wets", she can't see these by reading. A `zones` list with just "us-west" catches them.
- **Should interrupted work be saved beside the runbook if the working folder can't be written?** NOTES.md says that it's then only printed. With the working folder removed and the terminal closed, nine moves were lost, though the runbook's folder was writable.
- **Should a rehearsal be able to be reopened?** NOTES.md says that it can't. After a lost connection, drain-unwritten-1.txt has her moves, but to add one more she has to make them all again.
- **Should a snapshot load if two copies are already too close?** With web-2 on ash beside web-1, it's refused, though draining ash would part them. Her easy way round is to remove `apart`, which drops the rule for every move of that service. A short service does load.
- **Should `a` say when it stops a service's only copy just to make room?** NOTES.md says to lower `required` to accept downtime. With a lone db-1 at `"required": 0` on an unmarked machine, `a` stopped it to fit web-1, and said only "1 of them to make room". The runbook does say "db has 0 running".

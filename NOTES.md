# Notes

## What must always hold
1. No machine is ever over its memory or processor capacity, even while old and new copies both exist.
2. At no moment does a service have fewer running than `required`, or, if it's short, fewer than it had in the snapshot. One short service loosens nothing for another.
3. Copies that have to be kept apart never meet, even for a moment.
4. Moves share a wave only if they're safe in whatever order they start and finish.
5. A pinned workload never moves.
6. A move is refused only if it would break one of these rules, and a refused move changes nothing.
7. The runbook has exactly the moves that I rehearsed, and never calls a machine empty while something is on it or will be.
8. The runbook names exactly the services that are short, with their true numbers. Every number that's called required or needed is the snapshot's own `required`.
9. Unless I agree, nobody's file is replaced, and quitting loses none of my work.
10. Within the three limits that README.md gives, an interruption leaves my unwritten work in one complete file, however long `a` or `x` would take, and even if the terminal is frozen or I interrupt again.
11. `a` leaves earlier moves and their waves alone, moves nothing onto a marked machine, and never makes room that it doesn't use.
12. When `a` ends, no stuck workload could go to an unmarked machine, directly or once one other workload has made room as README.md describes. So a second press adds nothing.
13. `x` takes away no move but the last of the workload under the cursor, adds none, and changes no other move's machines or their order. `u` then restores every move and wave exactly.

## Other rules

### The snapshot
- Names may be any printable text, and the runbook prints them as they are, since the operator supplies the snapshot herself.
- `"zones": null` is the same as leaving `zones` out, as it is for `zone` and `apart`.

### Moves and waves
- A copy takes its full room from when it begins to start until it's gone. Room that a wave frees can't be used until the next one.
- One workload's old and new copies stand for one copy. So they may share a zone, and count once toward their service's strength.
- A workload that stops first can't move if its service has no copy to spare. To accept the downtime, lower `required`.
- A workload that's moved twice makes both moves, in that order. Carrying it back doesn't cancel the first move, but undo or `x` does.
- A marked machine may be used as a stop on the way, with a warning. Tab doesn't suggest one.

### `a`, `x` and undo
- `a` doesn't say when it stops a service's only copy to make room.
- A workload whose only moves have been undone or taken back has no move in the plan, so it may make room.
- If `a` finds nothing on the marked machines, the cursor stays where it is.
- In an ordinary cluster with 200 machines, 20 of them marked, and 3,000 workloads, `a` takes under two seconds, even if many are stuck.
- After `x`, another move may come later as well as earlier, if it now has to wait for other room.
- `x` may leave a workload back on a marked machine, and the next `a` may plan the same move again. A move that only made room for the one taken back stays in the plan, unannounced.
- `x` is refused if a later move depends on that one, even if the moves would be safe in another order.
- Keys that wait for `a` or `x` do just what they would if typed afterwards at the same pace.
- Making another move or taking one back leaves nothing to redo, but a refused move, a mark, or an `a` or `x` that changes nothing doesn't.
- Undoing a press of `a` says "Undid 9 moves.", and puts the cursor on the workload that the press moved first. Redoing it says "Redid 9 moves.", and puts the cursor on the last. It's restored as it was, even if the marks have changed since.

### The screen
- The count of short services is in the status line of the opening screen, until a key gives that line something else to say.
- A lane's drain badge counts every copy that's shown on it, so a workload that's in hand, or leaving in the replayed wave, is still there.
- The screen has the title bar, the status line, and lanes with both gauges and the workload under the cursor. If it's too small for those, it says so above the status line.
- Further rows go to machines' names that are too long for a border, then to the badges, the workload's rules, the list of keys, the count of hidden lanes, and a heading and three workloads in each lane. The list of waves comes last.

### Writing and quitting
- The runbook doesn't name its snapshot, and `w` doesn't check whether the snapshot has changed.
- A runbook can be written before the marked machines are empty. It then begins by listing what's left on them.
- The runbook's path is tried before the rehearsal begins. It has to be an ordinary file that she may read and replace, or a free name in a folder that she may write, so a pipe or a device such as /dev/stdout is refused.
- If something other than an ordinary file, such as a pipe, takes the runbook's place later, that counts as a change to it. If she agrees to replace it, it's removed first, or just the link if it's reached by one. A folder is never removed, so that write fails.
- Quitting asks first if the moves or marks have changed since the runbook was written, or since the start. It also asks if the file has been changed or removed since, and after a failed write, which may have replaced it. A rehearsal can't be reopened later.
- After Ctrl-Z, a SIGINT takes effect once the rehearsal is back in the foreground.
- The exit code is 0 after a quit, 1 if the snapshot, the runbook's path or the terminal can't be used, 2 for a wrong command line and 130 after Ctrl-C.

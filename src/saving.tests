import system { FakeDisk }
import ./samples

with Fs, Disk, FileInfo, FileControl = FakeDisk.new()

fn is_on_disk(state: App) -> Bool {
  Fs.files.get("runbook.txt") == runbook.text(state.plan, state.draining).bytes
}

// A save can fail after it has replaced the file, as when the folder can't be synced.
test "wherever a write fails, the file holds any work that counts as written" {
  var state = App.new(samples.example())
  write(edit state, "runbook.txt")
  _ = state.plan.add(10, 1)
  Fs.failing_changes = [each(0..10)]
  write(edit state, "runbook.txt")
  expect state.has_unwritten_work() == (state.notice is some(:refused(_)))
  expect state.has_unwritten_work() or is_on_disk(state)

  state.undo()
  expect state.has_unwritten_work() or is_on_disk(state)
}

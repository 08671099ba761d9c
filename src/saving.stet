// Saves the runbook. Nothing else in the program changes a file.
import file_changes
import io
import ./app { App }
import ./runbook

type OnlyTrying {}

// Fails if a runbook couldn't be saved here. It begins an update, and backs out before any change.
pub fn check_path(path: Path) {
  if io.stat(path) is some(found) and found.kind is not :file {
    fail io.error(path, if found.kind is :folder { :is_folder } else { :not_file })
  }

  io.update(path, _ => fail OnlyTrying {}) catch OnlyTrying(_) {}
}

// Asks first if the file isn't as this rehearsal last wrote it, since someone may be following it.
pub fn write(edit state: App, path: Path) {
  claim io.save never called and io.remove never called

  save(edit state, path, has_agreed: false)
}

// The operator has agreed to replace the file.
pub fn replace_file(edit state: App, path: Path) { save(edit state, path, has_agreed: true) }

// Saves a runbook in the working folder, under a name that's free, and returns that name.
pub fn set_aside(text: Str) -> Path {
  claim never uses files except [io.save_new]

  var number = 0
  loop {
    number += 1
    path: Path = "drain-unwritten-{number}.txt"
    io.save_new(path, text) catch io.Error { reason: :exists, .. } { continue }
    return path
  }
}

// The work stops counting as written if the file has been changed or removed since.
pub fn recheck(edit state: App, path: Path) {
  if state.last_written is some(ours) and not holds(path, ours.value) { state.distrust_file() }
}

// A file that can't be read is no use to her either. Reading a pipe or a device could wait forever.
fn holds(path: Path, bytes: [u8]) -> Bool {
  stat = io.stat(path) catch _ { return false }
  if stat?.kind != :file { return false }
  found = io.read(path, max_bytes: bytes.size) catch _ { return false }
  found == bytes
}

fn save(edit state: App, path: Path, has_agreed: Bool) {
  // What's saved is the runbook for the moves and marks as they stand. Unless she has agreed, it
  // takes a free name, or replaces just what this rehearsal last wrote.
  claim before io.save(_, bytes, _) {
    has_agreed and bytes == runbook.text(old state.plan, old state.draining).bytes
  }

  claim before io.save_new(_, bytes, _) {
    bytes == runbook.text(old state.plan, old state.draining).bytes
  }

  claim before file_changes.Snapshot.replace_if_unchanged(replaced, _, bytes, _) {
    (old state.last_written) is some(ours)
      and replaced.bytes == ours.value
      and bytes == runbook.text(old state.plan, old state.draining).bytes
  }

  claim before io.remove(_, _) { has_agreed }
  claim never uses files except [
    io.stat,
    io.read,
    io.remove,
    io.save,
    io.save_new,
    file_changes.Snapshot.replace_if_unchanged,
  ]
  claim identical(state.plan, old state.plan) and identical(state.draining, old state.draining)

  // The work counts as written only once that has succeeded, and that text is what's remembered.
  claim before App.mark_written(_, bytes) {
    bytes == runbook.text(old state.plan, old state.draining).bytes
  }

  claim before App.mark_written(_, _) {
    io.save returned _
      or io.save_new returned _
      or file_changes.Snapshot.replace_if_unchanged returned _
  }

  text = runbook.text(state.plan, state.draining)
  {
    if has_agreed {
      overwrite(path, text)
    } else {
      create_or_update(path, text, state.last_written)
    }
  } catch e {
    is_in_the_way = e.reason is :exists | :changed
    if is_in_the_way and not has_agreed { return state.ask_to_replace() }

    // A save can fail after it has replaced the file.
    state.distrust_file()
    return state.report_failed_write("{e}")
  }

  state.mark_written(text)
  state.report_write("{path.display()}")
}

// Replaces anything but a folder. `io.save` only replaces an ordinary file, so a pipe has to go
// first.
fn overwrite(path: Path, bytes: [u8]) {
  if io.stat(path) is some(found) and found.kind is not :file | :folder { io.remove(path) }
  io.save(path, bytes)
}

// Fails with `:exists` or `:changed` if anything but this rehearsal's last write is there.
fn create_or_update(path: Path, bytes: [u8], last_written: Frozen<List<u8>>?) {
  if last_written is some(ours) and holds(path, ours.value) {
    file_changes.Snapshot { bytes: ours.value }.replace_if_unchanged(path, bytes)
  } else {
    io.save_new(path, bytes)
  }
}

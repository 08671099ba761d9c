// Saves the runbook. Nothing else in the program changes a file.
import file_changes { Snapshot }
import io
import ./app { App }
import ./runbook
import ./wording

type OnlyTrying {}

// Fails if a runbook couldn't be saved here. It begins an update, and backs out before any change.
pub fn check_path(path: Path) {
  if io.stat(path) is some(found) and found.kind is not :file {
    fail io.error(path, if found.kind is :folder { :is_folder } else { :not_file })
  }

  io.update(path, _ => fail OnlyTrying {}) catch OnlyTrying(_) {}
}

// Asks first if the file isn't as this rehearsal last wrote it, since someone may be following it.
pub fn write(edit state: App, path: Path) {
  claim io.save never called and io.remove never called

  save(edit state, path, has_agreed: false)
}

// The operator has agreed to replace the file.
pub fn replace_file(edit state: App, path: Path) { save(edit state, path, has_agreed: true) }

// Saves a runbook in the working folder, under a name that's free, and returns that name.
pub fn set_aside(text: Str) -> Path {
  claim never uses files except [io.save_new]

  var number = 0
  loop {
    number += 1
    path: Path = "drain-unwritten-{number}.txt"
    io.save_new(path, text) catch io.Error { reason: :exists, .. } { continue }
    return path
  }
}

// The work stops counting as written if the file has been changed or removed since.
pub fn recheck(edit state: App, path: Path) {
  if state.last_written is some(ours) and not holds(path, ours.value) { state.distrust_file() }
}

// A file that can't be read is no use to her either. Reading a pipe or a device could wait forever.
fn holds(path: Path, bytes: [u8]) -> Bool {
  stat = io.stat(path) catch _ { return false }
  if stat?.kind != :file { return false }
  found = io.read(path, max_bytes: bytes.size) catch _ { return false }
  found == bytes
}

fn save(edit state: App, path: Path, has_agreed: Bool) {
  // What's saved is the runbook for the moves and marks as they stand. Unless she has agreed, it
  // takes a free name, or replaces just what this rehearsal last wrote.
  claim before io.save(_, bytes, _) {
    has_agreed and bytes == runbook.text(old state.plan, old state.draining).bytes
  }

  claim before io.save_new(_, bytes, _) {
    bytes == runbook.text(old state.plan, old state.draining).bytes
  }

  claim before Snapshot.replace_if_unchanged(replaced, _, bytes, _) {
    (old state.last_written) is some(ours)
      and replaced.bytes == ours.value
      and bytes == runbook.text(old state.plan, old state.draining).bytes
  }

  claim before io.remove(_, _) { has_agreed }
  claim never uses files except [
    io.stat,
    io.read,
    io.remove,
    io.save,
    io.save_new,
    Snapshot.replace_if_unchanged,
  ]
  claim identical(state.plan, old state.plan) and identical(state.draining, old state.draining)

  // The work counts as written only once that has succeeded, and that text is what's remembered.
  claim before App.mark_written(_, bytes) {
    bytes == runbook.text(old state.plan, old state.draining).bytes
  }

  claim before App.mark_written(_, _) {
    io.save returned _ or io.save_new returned _ or Snapshot.replace_if_unchanged returned _
  }

  (state.dialog, state.notice) = (none, none)
  text = runbook.text(state.plan, state.draining)
  {
    if has_agreed {
      // A save only replaces an ordinary file.
      if io.stat(path) is some(found) and found.kind is not :file | :folder { io.remove(path) }
      io.save(path, text)
    } else if state.last_written is some(ours) and holds(path, ours.value) {
      Snapshot { bytes: ours.value }.replace_if_unchanged(path, text)
    } else {
      io.save_new(path, text)
    }
  } catch e {
    if e.reason is :exists | :changed and not has_agreed {
      state.dialog = :confirm_replace
    } else {
      // A save can fail after it has replaced the file.
      state.distrust_file()
      state.notice = :refused("The write failed, so don't rely on the runbook: {e}")
    }

    return
  }

  state.mark_written(text)
  left = state.unfinished().size
  warning = if left == 0 {
    ""
  } else {
    " {left.with_noun("marked machine isn't", "marked machines aren't")} empty."
  }

  state.notice = :done("Wrote {wording.plan_size(state.plan)} to {path.display()}.{warning}")
}

// Saves the runbook. Nothing else in the program changes a file.
import io
import ./app { App }
import ./runbook
import ./wording

// Asks first if the file is from before this rehearsal, since someone may be following it.
pub fn write(edit state: App, path: Path) { save(edit state, path, may_replace: state.has_written) }

// The operator has agreed to replace the file.
pub fn replace_file(edit state: App, path: Path) { save(edit state, path, may_replace: true) }

fn save(edit state: App, path: Path, may_replace: Bool) {
  // What's saved is the runbook for the moves and marks as they stand.
  claim before io.save(_, bytes, _) {
    may_replace and bytes == runbook.text(old state.plan, old state.draining).bytes
  }

  claim before io.save_new(_, bytes, _) {
    bytes == runbook.text(old state.plan, old state.draining).bytes
  }

  claim never uses files except [io.save, io.save_new]
  claim identical(state.plan, old state.plan) and identical(state.draining, old state.draining)

  // The work counts as written only once that has succeeded.
  claim before App.mark_written(_) { io.save returned _ or io.save_new returned _ }

  (state.dialog, state.notice) = (none, none)
  text = runbook.text(state.plan, state.draining)
  (if may_replace { io.save(path, text) } else { io.save_new(path, text) }) catch e {
    if e.reason is :exists and not may_replace {
      state.dialog = :confirm_replace
    } else {
      state.mark_write_failed()
      state.notice = :refused("The runbook wasn't written: {e}")
    }

    return
  }

  state.mark_written()
  left = state.unfinished().size
  warning = if left == 0 {
    ""
  } else {
    " {left.with_noun("marked machine isn't", "marked machines aren't")} empty."
  }

  state.notice = :done("Wrote {wording.plan_size(state.plan)} to {path.display()}.{warning}")
}

import file_details
import system { FakeDisk }
import ./app { Dialog }
import ./screens { cache_to_fir, open_example, press }

with Fs, Disk, FileInfo, FileControl = FakeDisk.new()

fn is_on_disk(state: App) -> Bool {
  Fs.files.get("runbook.txt") == runbook.text(state.plan, state.draining).bytes
}

// A save can fail after it has replaced the file, as when the folder can't be synced.
test "wherever a write fails, the file holds any work that counts as written" {
  var state = open_example()
  write(edit state, "runbook.txt")
  press(edit state, cache_to_fir)
  Fs.failing_changes = [each(0..10)]
  write(edit state, "runbook.txt")
  expect state.has_unwritten_work() == (state.notice is some(:refused(_)))
  expect state.has_unwritten_work() or is_on_disk(state)

  state.undo()
  expect state.plan.moves.is_empty()
  expect state.has_unwritten_work() or is_on_disk(state)
}

// What can happen in a rehearsal. Besides her keys, others change the file and the disk fails.
type Event =
  | change_work
  | write_and_agree
  | write_and_refuse
  | try_to_quit
  | edit_file
  | remove_file
  | fail_disk(after: FewChanges)

type FewChanges = Int where 0 <= it <= 12

fn file() -> List<u8>? { Fs.files.get("runbook.txt") }

fn play(events: [Event]) {
  var state = open_example()
  var has_tried = false, is_theirs = false, has_failed = false
  for at, event in events {
    match event {
      :change_work => press(edit state, "d")
      :edit_file => {
        Fs.files["runbook.txt"] = concat([file() else [], "note {at}"])
        is_theirs = true
      }
      :remove_file => {
        _ = Fs.files.swap_remove("runbook.txt")
        is_theirs = false
      }
      :fail_disk(after) => (Fs.failing_changes, has_failed) = ([after], true)
      :write_and_agree | :write_and_refuse => {
        before = file()
        press(edit state, "w")
        if is_theirs { expect file() == before }
        if not has_failed { expect (state.dialog == :confirm_replace) == is_theirs }
        if state.dialog == :confirm_replace {
          press(edit state, if event is :write_and_agree { "y" } else { "n" })
          expect event is :write_and_agree or file() == before
        }

        if state.notice is some(:done(_)) { expect is_on_disk(state) }
        if state.notice is some(:done(_)) or file() != before {
          (has_tried, is_theirs) = (true, false)
        }
      }
      :try_to_quit => {
        // The example starts with the first machine marked.
        is_safe = if has_tried { is_on_disk(state) } else { state.draining.has(0) }
        press(edit state, "q")
        if state.dialog is none { expect is_safe } else { press(edit state, "n") }
      }
    }
  }
}

test "nobody's file is replaced, and no work is lost, without asking" (events: List<Event>) {
  play(events.first_items(30))
}

test "nor after any three things that follow a write" {
  kinds: List<Event> = [
    :change_work,
    :write_and_agree,
    :write_and_refuse,
    :edit_file,
    :remove_file,
    :fail_disk(4),
  ]

  play([:write_and_agree, each(kinds), each(kinds), each(kinds), :try_to_quit])
}

test "wherever a write fails, the notice doesn't deny that the file has changed" {
  var state = open_example()
  if each(true, false) { write(edit state, "runbook.txt") }
  press(edit state, cache_to_fir)
  Fs.failing_changes = [each(0..12)]
  write(edit state, "runbook.txt")
  expect match state.notice {
    some(:done(_)) => is_on_disk(state)
    some(:refused(words)) => words.starts_with("The write failed, so don't rely on the runbook")
    some(:warning(_)) | none => false
  }
}

// What someone could leave in the runbook's place, other than an ordinary file.
type Oddity = pipe | folder | link_to_pipe | link_to_device

fn leave(oddity: Oddity) {
  io.remove("runbook.txt")
  file_details.make_pipe("pipe", 0o644)
  match oddity {
    :pipe => file_details.make_pipe("runbook.txt", 0o644)
    :folder => io.make_folders("runbook.txt")
    :link_to_pipe => file_details.make_symlink("pipe", "runbook.txt")
    :link_to_device => file_details.make_symlink("/dev/null", "runbook.txt")
  }
}

test "whatever takes the runbook's place, w and q ask, and only y replaces it" {
  var state = open_example()
  press(edit state, "d")
  if each(true, false) { press(edit state, "w") }
  oddity = each(Oddity.all)
  leave(oddity)
  kind = io.stat("runbook.txt")?.kind
  for (key, question) in [("q", Dialog.confirm_quit), ("w", Dialog.confirm_replace)] {
    press(edit state, key)
    expect state.dialog == question
    press(edit state, "n")
    expect io.stat("runbook.txt")?.kind == kind and state.has_unwritten_work()
  }

  press(edit state, "wy")
  if oddity is :folder {
    expect Fs.is_folder("runbook.txt") and state.has_unwritten_work()
  } else {
    expect is_on_disk(state) and not state.has_unwritten_work()
  }

  expect io.exists("pipe")
}

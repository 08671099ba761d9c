// These tests run the real main on a fake terminal. Time is simulated, so waiting takes no time.
import file_details
import sockets { FakeSignals }
import system { FakeDisk, FakeEnv, FakeLog, FakeStdin, FakeStdout }
import tasks
import unix { FakeTerminal }
import ./samples

fn disk_with_example() -> FakeDisk {
  var disk = FakeDisk.new()
  disk.files["cluster.json"] = copy samples.example_json
  disk
}

with Env = FakeEnv { vars: Map(), arguments: ["cluster.json", "runbook.txt"] },
  Fs, Disk, FileInfo, FileControl = disk_with_example(),
  Log = FakeLog.new(),
  Signals = FakeSignals.new(),
  Stdin = FakeStdin { input: [], stays_open: true },
  Stdout, Console = FakeStdout.new(),
  Terminal = FakeTerminal.new()

test "q quits, and the terminal is put back" {
  // If the q were lost, the program would rightly keep running.
  run_as_written()
  Stdin.after(2s, "q")
  expect main() == 0 and Terminal.mode is :normal
  expect Stdout.out.contains("db-1")
}

test "Ctrl-C isn't a success" {
  run_as_written()
  Stdin.after(1s, "\x03")
  expect main() == 130
}

test "the terminal is put back after SIGTERM" {
  run_as_written()  // If the signal were lost, the program would rightly keep running.
  Signals.after(1s, :term)
  _ = main()
  expect Terminal.mode is :normal and Signals.exit_signal == :term
}

test "a command line needs just a snapshot and a runbook" {
  arguments: List<Text> = ["cluster.json", "runbook.txt", "extra.txt"]
  Env.arguments = arguments[..each(0, 1, 3)]
  before = copy Fs.files
  expect main() == 2 and Fs.files == before
  expect Log.lines.any(line => line.contains("SNAPSHOT RUNBOOK"))
}

test "it says so if there's no terminal" {
  Terminal.attached = false
  expect main() == 1 and Log.lines.any(line => line.contains("can't use the terminal"))
}

test "it says why a snapshot can't be used" {
  Fs.files["cluster.json"] = copy `{"machines": [], "services": [], "workloads": []}`.bytes
  expect main() == 1 and Log.lines == ["drain: can't use the snapshot: it has no machines"]
}

// Returns why main refuses a snapshot, or none if it opens.
fn refusal_of(source: Str) -> Text? {
  run_as_written()
  Fs.files["cluster.json"] = copy source.bytes
  Stdin.after(1s, "q")
  exit_code = main()
  if exit_code == 0 { return none }
  expect exit_code == 1 and Log.lines.size == 1
  Log.lines[0].trim_prefix("drain: can't use the snapshot: ")
}

test "a mistyped zone is refused if the snapshot lists its zones" {
  typo = (`"elm", "zone": "west"`, `"elm", "zone": "wets"`)
  list = (`"machines"`, `"zones": ["east", "west", "north", "south"], "machines"`)
  match each(0..3) {
    0 => expect refusal_of(samples.edited_example([list])) is none
    1 => expect refusal_of(samples.edited_example([typo])) is none
    else => expect refusal_of(samples.edited_example([list, typo]))
      == `elm names the zone "wets", which isn't listed`
  }
}

test "an empty list of zones is still a list, and its names can't look alike" {
  (zones, reason) = each(
    ("[]", `ash names the zone "east", which isn't listed`),
    (`["east", "East", "west", "north"]`, `the zones "east" and "East" look like one`),
  )
  listed = "\"zones\": {zones}, \"machines\""
  expect refusal_of(samples.edited_example([(`"machines"`, listed)])) == reason
}

test "a short service excuses neither an overfull machine nor copies that are too close" {
  (change, reason) = each(
    (
      (`"ash", "zone": "east", "memory_mib": 16384`, `"ash", "zone": "east", "memory_mib": 11264`),
      "it already has ash over capacity by 512Mi of memory",
    ),
    (
      (`"web", "machine": "birch"`, `"web", "machine": "ash"`),
      "it already has web-2 and web-1 on one machine",
    ),
  )
  expect refusal_of(samples.edited_example([change], without: ["web-4"])) == reason
}

test "a pin that isn't true, false or null is refused" {
  value = each(`"yes"`, `"true"`, `""`, "1", "0", "[]", `{}`)
  reason = refusal_of(samples.pinned_example(["db-1"], value))
  expect reason is some(text) and text.contains("workloads[0].pinned")
}

test "it says so if the snapshot is missing" {
  Fs.files.clear()
  expect main() == 1 and Log.lines.any(line => line.contains("can't read the snapshot"))
}

// These keys carry queue-1 from ash to birch.
const one_move = "jj l "

fn saved_runbook() -> Text { io.read_text("runbook.txt") }

test "w writes the runbook, and again without asking" {
  run_as_written()
  Stdin.after(1s, "{one_move}w")
  Stdin.after(2s, "\tj \t wq")
  expect main() == 0 and saved_runbook().starts_with("DRAIN RUNBOOK: 2 moves in 1 wave")
}

test "an older runbook is replaced only after y" {
  run_as_written()
  Fs.files["runbook.txt"] = copy "last week's".bytes
  agrees = each(true, false)
  Stdin.after(1s, one_move + if agrees { "wyq" } else { "wnqy" })
  expect main() == 0
  expect if agrees {
    saved_runbook().contains("Move queue-1")
  } else {
    saved_runbook() == "last week's"
  }
}

// Runs main with these keys, while somebody changes the runbook between them.
fn main_with_edit_between(first_keys: Str, last_keys: Str, edited: Str) -> u8 {
  Stdin.after(1s, first_keys)
  Stdin.after(3s, last_keys)
  (exit_code, _) = tasks.all(
    () => main(),
    () => {
      _ = tasks.sleep(2s)
      io.save("runbook.txt", edited)
    },
  )

  exit_code
}

test "a runbook that has been edited since w isn't replaced without asking" {
  run_as_written()
  expect main_with_edit_between("{one_move}w", "dwnqy", "[x] Stop queue-1") == 0
  expect saved_runbook() == "[x] Stop queue-1"
}

test "q asks if the runbook has been replaced since w" {
  run_as_written()
  Stdin.after(4s, "y")
  expect main_with_edit_between("{one_move}w", "q", "another rehearsal's") == 0
  expect Stdout.out.contains("Quit without writing?")
}

test "a write that fails says so, and the work still counts as unwritten" {
  run_as_written()
  Fs.free_bytes = 0
  Stdin.after(1s, "{one_move}w")
  Stdin.after(2s, "q")
  Stdin.after(3s, "y")
  expect main() == 0 and not Fs.files.has("runbook.txt")
  expect Stdout.out.contains("The write failed") and Stdout.out.contains("Quit without writing?")
}

test "after Ctrl-C or a signal, unwritten work is printed" {
  run_as_written()
  Stdin.after(1s, one_move)
  if each(true, false) { Stdin.after(2s, "\x03") } else { Signals.after(2s, :term) }
  _ = main()
  expect Stdout.out.contains("Stop queue-1 on ash") and not Fs.files.has("runbook.txt")
}

test "the runbook can't be the snapshot" {
  Env.arguments = ["cluster.json", "./cluster.json"]
  expect main() == 1 and Log.lines == ["drain: the runbook would replace the snapshot"]
}

test "a runbook in a missing folder is refused before she begins" {
  run_as_written()
  Env.arguments = ["cluster.json", "typo/runbook.txt"]
  Stdin.after(1s, "q")
  expect main() == 1 and Log.lines.any(line => line.contains("can't use the runbook's path"))
}

fn make_odd_places() {
  for name in ["old.txt", "read_only.txt", "folder/old.txt", "locked/old.txt", "/dev/tty"] {
    Fs.files[name] = copy "last week's".bytes
  }

  file_details.chmod("read_only.txt", 0o444)
  file_details.chmod("locked", 0o555)
  file_details.make_pipe("pipe", 0o644)
  file_details.make_symlink("old.txt", "link")
  file_details.make_symlink("new.txt", "link_to_new")
  file_details.make_symlink("typo/new.txt", "link_to_nowhere")
  file_details.make_symlink("loop", "loop")
}

test "any path is either refused at the start, or ends up with the runbook" {
  run_as_written()
  make_odd_places()
  usable: List<Text> = ["new.txt", "old.txt", "folder/new.txt", "link", "link_to_new"]
  unusable: List<Text> = [
    "typo/new.txt", "old.txt/new.txt", "folder", "new/", "read_only.txt", "locked/new.txt",
    "locked/old.txt", "link_to_nowhere", "loop", "pipe", "/dev/tty", "/dev/null",
  ]

  name = each(usable + unusable)
  before = copy Fs.files
  Env.arguments = ["cluster.json", name]
  Stdin.after(1s, "{one_move}wyqy")
  if main() == 0 {
    expect io.read_text(system.any_path(name)).contains("Move queue-1") and usable.has(name)
  } else {
    expect unusable.has(name) and Fs.files == before and Stdout.out.is_empty()
  }
}

test "checking the path changes no file" {
  run_as_written()
  make_odd_places()
  before = copy Fs.files
  Env.arguments = ["cluster.json", each("new.txt", "old.txt", "link_to_new")]
  Stdin.after(1s, "q")
  expect main() == 0 and Fs.files == before
}

// After any of these, there may be nobody left to read what's printed.
type Stop = hangup | terminate | interrupt_signal | quit_signal | end_of_input

test "however the terminal is lost, unwritten work is left in a file, and no file is replaced" {
  run_as_written()
  older = each(0..3)
  for number in 1..=older {
    Fs.files["drain-unwritten-{number}.txt"] = copy "older".bytes
  }

  if each(true, false) { Fs.files["runbook.txt"] = copy "last week's".bytes }
  before = copy Fs.files
  Stdin.after(1s, one_move)
  match each(Stop.all) {
    :hangup => Signals.after(2s, :hup)
    :terminate => Signals.after(2s, :term)
    :interrupt_signal => Signals.after(2s, :int)
    :quit_signal => Signals.after(2s, :quit)
    :end_of_input => Stdin.stays_open = false
  }

  expect main() != 0
  expect Fs.files.count((_, bytes) => bytes.contains("Stop queue-1 on ash")) == 1
  expect before.all((name, bytes) => Fs.files.get(name) == bytes)
}

test "nothing is left behind if there's nothing to lose" {
  run_as_written()
  Stdin.after(1s, each("", "{one_move}w"))
  Signals.after(2s, :hup)
  _ = main()
  expect Fs.files.all((name, _) => name == "cluster.json" or name == "runbook.txt")
}

test "after Ctrl-C it says where the work is, or prints it anyway if the disk is full" {
  run_as_written()
  is_full = each(true, false)
  if is_full { Fs.free_bytes = 0 }
  Stdin.after(1s, "{one_move}\x03")
  expect main() == 130 and Stdout.out.contains("Stop queue-1 on ash")
  outcome = if is_full { "saving it failed" } else { "it's in ./drain-unwritten-1.txt" }
  expect Log.lines.any(line => line.contains(outcome))
}

test "a quick press of a is finished first, as are the keys between it and Ctrl-C" {
  run_as_written()
  Stdin.after(1s, "aw\x03")
  expect main() == 130 and saved_runbook().starts_with("DRAIN RUNBOOK: 9 moves in 3 waves")
}
